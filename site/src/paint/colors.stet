// The colors that the painters share.

// Red, green, blue and alpha, as an image holds them.
pub type Pixel = [u8; 4]

// A picture's black and white.
pub const ink_pixel: Pixel = [22, 19, 28, 255]
pub const paper_pixel: Pixel = [250, 246, 236, 255]
pub const ink = solid(ink_pixel)
pub const paper = solid(paper_pixel)

pub const night_pixel: Pixel = [19, 17, 26, 255]
pub const night = solid(night_pixel)

// A frame's golds, from its outer edge inward.
pub const molding_gold = "#9c7430"
pub const highlight_gold = "#e2bd68"
pub const lip_gold = "#7a5a24"

pub const gold = "#e3b654"
pub const coral = "#ff6a55"
pub const mint = "#4dffa6"

fn solid(pixel: Pixel) -> Text { "#{pixel[0].hex(2)}{pixel[1].hex(2)}{pixel[2].hex(2)}" }

pub fn translucent(pixel: Pixel, opacity: F64) -> Text {
  "rgb({pixel[0]} {pixel[1]} {pixel[2]} / {opacity})"
}

// site/style.css has these three too, for what's outside the canvas.
expect ink == "#16131c" and paper == "#faf6ec" and night == "#13111a"
expect translucent(night_pixel, 0.5) == "rgb(19 17 26 / 0.5)"
