#!/usr/bin/env node
// Wheeling out and back in, with the pointer resting in her room, never moves her.
import assert from "node:assert/strict";
import { test } from "node:test";
import { withMuseum } from "./museum.mjs";

const lastRoom = `${"H8".repeat(41)}D8`;

async function wheelAllTheWayOut(museum) {
  await museum.wheel(1, { until: /^The whole museum/ });
  await museum.wheel(1, { most: 10 });
  assert.equal(await museum.caption(), "The whole museum");
}

async function wheelInToARoom(museum) {
  await museum.wheel(-1, { until: /^Room/ });
  assert.match(await museum.caption(), /^Room/);
}

// These give the same numbers on every run.
let seed = 1;
const below = count => (seed = seed * 48_271 % 2_147_483_647) % count;
const oneOf = choices => choices[below(choices.length)];

// It's often on the outer wall, or in a corner.
function someAddress() {
  const [letters, digits] = [oneOf(["A", "H", "ABCDEFGH"]), oneOf(["1", "8", "12345678"])];
  const districts = Array.from({ length: 41 }, () => oneOf(letters) + oneOf(digits));
  return [...districts, oneOf("ABCD"), oneOf(digits), oneOf("ABCDEFGH"), oneOf("1234")].join("");
}

// A room is 256 units by 128, and is near the middle of a canvas that it fills.
async function somePixelOfHerRoom(museum) {
  const { x, y, width, height } =
    await museum.run(() => document.querySelector("#halls").getBoundingClientRect().toJSON());
  const unit = Math.floor(Math.min(Math.max(width / 226, 3), height / 132));
  const aside = reach => Math.round(reach * (below(201) - 100) / 100);
  return [x + width / 2 + aside(Math.min(125 * unit, width / 2 - 3)), y + height / 2 + aside(45 * unit)];
}

await withMuseum(async museum => {
  for (const [name, link, x, y] of [
    ["the cat", "", 832, 188],
    ["Frame A1 of the cat's room", "", 104, 452],
    ["her frame in the museum's last room", `${lastRoom}A1`, 104, 452],
  ]) {
    await test(`with the pointer on ${name}, she's back at her picture`, async () => {
      await museum.open(link);
      const [address, room] = [await museum.address(), await museum.caption()];
      await museum.pointAt(x, y);
      await wheelAllTheWayOut(museum);
      await wheelInToARoom(museum);
      assert.deepEqual([await museum.address(), await museum.caption()], [address, room]);
    });
  }

  await test("moving the pointer to another annex and wheeling in takes her there", async () => {
    await museum.open(`${lastRoom}A1`);
    await museum.pointAt(104, 452);
    await wheelAllTheWayOut(museum);

    // The museum is 460 pixels across, and its top right corner is in the middle of the canvas.
    await museum.pointAt(152, 684);
    await wheelInToARoom(museum);
    assert.match(await museum.address(), /^C3/);
  });

  await test("wherever she is and the pointer rests in her room, no way out and in moves her", async () => {
    const moved = [];
    for (let trial = 0; trial < 24; trial++) {
      const [address, size] = [someAddress(), oneOf([[1280, 800], [1920, 700], [800, 1000], [390, 800]])];
      await museum.open(address, size);
      const [x, y] = await somePixelOfHerRoom(museum);
      await museum.pointAt(x, y);
      for (let turn = 0; turn < 3; turn++) {
        const [notches, end] = [1 + below(oneOf([10, 100, 250])), oneOf([/^Room/, /^Frame/])];
        await museum.wheel(1, { most: notches });

        // No hand is quite still.
        await museum.pointAt(x + below(5) - 2, y + below(5) - 2);
        await museum.wheel(-1, { until: end });
        if (await museum.address() === address) continue;
        moved.push(`${address} in ${size}, pointing at ${[x, y]}: out ${notches} and in to ${end}`);
        break;
      }
    }

    assert.deepEqual(moved, []);
  });

  await test("wheeling straight in on another frame of her room takes her up to it", async () => {
    await museum.open();
    await museum.pointAt(832, 188);
    await museum.wheel(1, { most: 3 });
    await museum.wheel(-1, { most: 3 });
    await museum.pointAt(104, 452);
    await museum.wheel(-1, { most: 10 });
    assert.match(await museum.address(), /E5C6A1$/);
  });
});
