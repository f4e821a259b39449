#!/usr/bin/env node
// Wheeling out and back in, with the pointer resting in her room, never moves her.
import assert from "node:assert/strict";
import { test } from "node:test";
import { withMuseum } from "./museum.mjs";

const lastRoom = `${"H8".repeat(41)}D8`;

async function wheelAllTheWayOut(museum) {
  await museum.wheel(1, { until: /^The whole museum/ });
  await museum.wheel(1, { most: 10 });
  assert.equal(await museum.caption(), "The whole museum");
}

async function wheelInToARoom(museum) {
  await museum.wheel(-1, { until: /^Room/ });
  assert.match(await museum.caption(), /^Room/);
}

await withMuseum(async museum => {
  for (const [name, link, x, y] of [
    ["the cat", "", 832, 188],
    ["Frame A1 of the cat's room", "", 104, 452],
    ["her frame in the museum's last room", `${lastRoom}A1`, 104, 452],
  ]) {
    await test(`with the pointer on ${name}, she's back at her picture`, async () => {
      await museum.open(link);
      const [address, room] = [await museum.address(), await museum.caption()];
      await museum.pointAt(x, y);
      await wheelAllTheWayOut(museum);
      await wheelInToARoom(museum);
      assert.deepEqual([await museum.address(), await museum.caption()], [address, room]);
    });
  }

  await test("moving the pointer to another annex and wheeling in takes her there", async () => {
    await museum.open(`${lastRoom}A1`);
    await museum.pointAt(104, 452);
    await wheelAllTheWayOut(museum);

    // The museum is 460 pixels across, and its top right corner is in the middle of the canvas.
    await museum.pointAt(152, 684);
    await wheelInToARoom(museum);
    assert.match(await museum.address(), /^C3/);
  });
});
