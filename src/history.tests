import calls { Seen }
import test_tabs { css }
import server/scenarios { TestClient }
import ./hauling
import ./helpers/loads { agreeing, booked, offered, proposed }
import ./helpers/sample_plant { open_plant }
import ./helpers/users { joined }
import ./main { play }
import ./planning

with scenarios, test_tabs

fn news_for(user: TestClient) -> List<Text> { user.open_tab("/").texts(css(".news span")) }

test "a planner reads all the latest news, and a hauler only their own" {
  play(() => {
    (planner, ann, bo) = (open_plant(), joined("ann"), joined("bo"))
    _ = booked(planner, bo, 9, 1)
    ann.send(agreeing(proposed(planner, offered(ann, 1, 20_000), 3)))
    bo.send(Server.hauling.withdraw(Seen.of(booked(planner, bo, 4, 9_000))))
    bo.send(Server.hauling.withdraw(Seen.of(offered(bo, 5, 8_000))))
    planner.send(Server.planning.decline(Seen.of(offered(bo, 6, 7_000))))

    everything = news_for(planner)
    expect everything == [
      "Admin declined 7,000 L from bo for Sat 6 Mar",
      "bo withdrew an offer of 8,000 L for Fri 5 Mar",
      "bo pulled out of bringing 9,000 L on Thu 4 Mar",
      "Admin booked 9,000 L from bo for Thu 4 Mar",
      "ann agreed to bring 20,000 L on Wed 3 Mar",
      "Admin proposed Wed 3 Mar for 20,000 L from ann",
    ]
    expect news_for(ann) == everything[4..]
  })
}
