#!/usr/bin/env node
// Runs a crowded board through the built server. Every waiting offer overflows, and so is compared
// with every booked load. The lists have to be right, and to come within five seconds.
//
// Nothing is washed, and the booked loads fill the tank to the brim. So a load is in the way of
// just those offers that are no larger than it is.
import assert from "node:assert/strict";
import { timed, withServer } from "./support/server.mjs";

const count = Number(process.argv[2] ?? 1000);
const sizes = Array.from({ length: count }, (_, at) => at + 1);

// These start tomorrow, so that midnight doesn't end them.
const start = Date.now();
const dayOf = liters => new Date(start + (1 + (liters % 40)) * 86_400_000).toISOString().slice(0, 10);
const offering = (hauler, liters) =>
  hauler("hauling/offer_load", { currency: "USD", load: { day: dayOf(liters), liters, price: 1, note: "" } });

await withServer("crowded", async (planner, join) => {
  const plant = { name: "Dry Lake Solar", capacity: (count * (count + 1)) / 2, zone: "UTC", currency: "USD" };
  await planner("tank/set_up", { setup: { ...plant, level: 0, is_after_washing: false, daily_need: 0 } });
  const waiting = async user => (await user("board/current")).cards.filter(card => card.deal.stage === "offered");

  for (let at = 0; at < count; at += 50) {
    const hauler = await join(`hauler${at}`);
    for (const liters of sizes.slice(at, at + 50)) await offering(hauler, liters);
    await planner("picking/accept_all", { seen: (await waiting(hauler)).map(card => card.deal), shown_cover: 0 });
    for (const liters of sizes.slice(at, at + 50)) await offering(hauler, liters + 1);
  }

  const cards = await timed(`${count} offers beside ${count} loads`, () => waiting(planner));
  assert.equal(cards.length, count);
  const inOrder = sizes.toSorted((a, b) => (a % 40) - (b % 40) || b - a);
  for (const { deal, in_the_way } of cards) {
    const expected = inOrder.filter(liters => liters >= deal.liters);
    assert.deepEqual(in_the_way.listed.map(load => load.deal.liters), expected.slice(0, 3));
    assert.equal(in_the_way.more, Math.max(0, expected.length - 3));
  }
});
