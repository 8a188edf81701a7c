import test_tabs
import server/scenarios { TestClient, wait }
import ./account { signed_in }
import ./cases { Caption }
import ./main { play }
import ./people { invited }
import ./scenes { move_court }

with scenarios

// A scene starts at 09:00 UTC on March 1, which is 23:00 on February 28 in Honolulu.
test "the court's date follows the zone that the chief clerk chooses" with test_tabs {
  play(() => {
    tab = signed_in("admin").open_tab("/court")
    expect tab.is_visible("At the court, today is March 1, 2027.")
    tab.type("Time zone", "Pacific/Honolulu")
    tab.click("Save")
    expect tab.is_visible("At the court, today is February 28, 2027.")
  })
}

test "once there's a case, a new zone can't turn the date back" {
  play(() => {
    chief = signed_in("admin")
    _ = chief.send(Server.cases.open(Caption { number: "1", title: "A v. B" }))
    expect move_court(chief, "Pacific/Honolulu") fails e and e.message.contains("can't go back")
    wait(1h)
    move_court(chief, "Pacific/Honolulu")
  })
}

test "an unknown zone is refused, and so is any clerk but the chief" {
  play(() => {
    expect move_court(signed_in("admin"), "Mars/Olympus") fails e and e.kind is :invalid
    expect move_court(invited("cy", :clerk).0, "Europe/Berlin") fails e and e.kind is :forbidden
  })
}
