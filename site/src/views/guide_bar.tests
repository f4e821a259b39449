import ../rules/address { Address }
import ../rules/guide { Exhibit }
import ../rules/order { Order }
import ../rules/picture { Picture }

fn ranking_with(symmetries: [Int]) -> List<Exhibit> {
  symmetries.map(symmetry => {
    Exhibit { address: Address {}, picture: Picture {}, order: Order { symmetry, smoothness: 0 } }
  })
}

test "the guide counts only the others that tie with his pick" {
  expect aside_on_ties(ranking_with([9, 8, 8, 8])) == ""
  expect aside_on_ties(ranking_with([9, 9, 9, 8, 8])) == " It ties with 2 others."
}
