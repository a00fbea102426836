#!/usr/bin/env node
// Runs the largest searches that the README promises through the built server, and books what they
// find. Each has to be right, and to come within five seconds.
//
// The tank starts empty, nothing is washed, and the reserve is the whole tank. So the best set is
// the cheapest that's fullest, and every level stays in play for all six weeks.
import assert from "node:assert/strict";
import { timed, withServer } from "./support/server.mjs";

// The liters and the price of the best set, by the textbook's knapsack. Every load is a whole number
// of steps.
function fullest(offers, capacity) {
  const step = capacity / 250_000;
  const prices = new Float64Array(250_001).fill(Infinity, 1);
  for (const { liters, price } of offers) {
    for (let to = 250_000, from = to - liters / step; from >= 0; to--, from--) {
      prices[to] = Math.min(prices[to], prices[from] + price);
    }
  }

  const best = prices.findLastIndex(Number.isFinite);
  return [best * step, prices[best]];
}

async function play(title, capacity, offers) {
  await withServer(title, async (planner, join) => {
    const plant = { name: "Dry Lake Solar", capacity, zone: "UTC", currency: "USD" };
    await planner("tank/set_up", { setup: { ...plant, level: 0, is_after_washing: false, daily_need: 0 } });
    const was = await planner("tank/settings");
    await planner("tank/change", { edited: { was, now: { ...was, reserve: capacity, planning_days: 42 } } });

    // These are for tomorrow, so that midnight doesn't end them.
    const day = new Date(Date.now() + 86_400_000).toISOString().slice(0, 10);
    let hauler;
    for (const [at, offer] of offers.entries()) {
      if (at % 50 === 0) hauler = await join(`hauler${at}`);
      await hauler("hauling/offer_load", { currency: "USD", load: { ...offer, day, note: "" } });
    }

    const ids = await timed(`${title}, suggesting`, () => planner("picking/suggest"));
    const deals = (await planner("board/current")).cards.map(card => card.deal).filter(deal => ids.includes(deal.id));
    const total = field => deals.reduce((sum, deal) => sum + Number(deal[field]), 0);
    assert.deepEqual([total("liters"), total("price")], fullest(offers, capacity));

    await timed(`${title}, booking ${deals.length}`, () => planner("picking/accept_all", { seen: deals, shown_cover: 0 }));
    assert.deepEqual(await planner("picking/suggest"), []);
  });
}

let seed = 1;
const below = limit => (seed = (seed * 48_271) % 2_147_483_647) % limit;
const many = (count, make) => Array.from({ length: count }, (_, at) => make(at));

// The first 18 reach every level, and every set then takes each of the free ones.
await play("every-level", 250_000, many(150, at => (at < 18 ? { liters: 2 ** at, price: 2 ** at } : { liters: 1, price: 0 })));
await play("drawn", 250_000, many(150, () => ({ liters: 1 + below(20_000), price: below(1_000) })));
await play("vast", 1_000_000_000, many(16, () => ({ liters: 4_000 * (1 + below(20_000)), price: below(1_000_000_000) })));
