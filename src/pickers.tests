// A picker offers only so many matches. In each of them, whatever is typed in full has to come
// first, however many others match it too.
import calls { Edit }
import test_tabs { BrowserTab, css }
import server/scenarios
import ./account { signed_in }
import ./main { play }
import ./model/filing { Title }
import ./model/person { Profile }
import ./people { id_of }
import ./scenes { Cast, new_suit, on_march_10 }

with scenarios, test_tabs

fn offered(tab: BrowserTab, picker: Str, typed: Str) -> List<Text> {
  tab.type(picker, typed)
  tab.texts(css("[role=option]"))
}

const crowd = 55

const responds_to = "Filing that it responds to, if any"

test "each picker of filings offers first the one whose number is typed, and then the newest 50" {
  set_time_limit(5m)
  (filer, form, picker) = each(
    ("lee", "new-filing", responds_to),
    ("cam", "new-filing", responds_to),
    ("nell", "new-paper", responds_to),
    ("nell", "new-order", responds_to),
    ("nell", "new-order", "Filing to strike, if any"),
  )
  play(() => {
    Cast { suit, pat, lee, .. } = on_march_10()
    for number in 1..=crowd {
      _ = suit.file(lee.client, pat.party_id, title: title_of(number))
    }

    tab = signed_in(filer).open_tab("/cases/{suit.id}/{form}")
    newest = List.filled_by(50, i => crowd - i)
    for number in [1, 2, 10, 31, 55] {
      expected = [number] + newest.filter(it => it != number)
      for typed in [Text("{number}"), "{number}."] {
        expect offered(tab, picker, typed) == expected.map(it => "{it}. {title_of(it)}")
      }
    }
  })
}

// Every filing but the first matches every number that's tried.
fn title_of(number: Int) -> Title {
  if number == 1 { "Motion" } else { "Exhibits 1. 2. 10. 31. 55." }
}

test "each picker of accounts offers first the one whose address is typed" {
  set_time_limit(5m)
  (button, picker) = each(("Add a party", "Account"), ("Add a lawyer for Acme", "Lawyer"))
  play(() => {
    suit = new_suit()
    _ = suit.add_party("Acme")

    // Each address has every later one in it.
    names = List.filled_by(crowd, i => "{"a".repeat(crowd - i)}l")
    for name in names {
      suit.clerk.send(Server.people.invite("Al", "{name}@example.com", :member))
      change = Edit.of(Profile { name: "Al" }, Profile { name: "Al", bar_number: "1" })
      _ = suit.clerk.send(Server.people.update(id_of(suit.clerk, name), change))
    }

    tab = suit.tab_for(suit.clerk, "parties")
    tab.click(button)
    for name in [names[0], names[30], names[crowd - 1]] {
      for typed in [Text("{name}@example.com"), "{name}@Example.com"] {
        options = offered(tab, picker, typed)
        expect options[0] == "Al ({name}@example.com)" and Set.of(options).size == options.size
      }
    }
  })
}
