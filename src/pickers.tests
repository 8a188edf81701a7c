// A picker offers only so many matches. In each of them, whatever is typed in full has to come
// first, however many others match it too.
import calls { Edit }
import test_tabs { BrowserTab, css }
import server/scenarios
import ./main { play }
import ./model/filing { Title }
import ./model/person { Profile }
import ./people { id_of }
import ./scenes { Cast, new_suit, on_march_10 }

with scenarios, test_tabs

fn offered(tab: BrowserTab, picker: Str, typed: Str) -> List<Text> {
  tab.type(picker, typed)
  tab.texts(css("[role=option]"))
}

const crowd = 55

test "each picker of filings offers first the one whose number is typed" {
  set_time_limit(5m)
  (form, picker) = each(
    ("new-filing", "Filing that it responds to, if any"),
    ("new-paper", "Filing that it responds to, if any"),
    ("new-order", "Filing that it responds to, if any"),
    ("new-order", "Filing to strike, if any"),
  )
  play(() => {
    Cast { suit, pat, lee, .. } = on_march_10()

    // Every filing matches every number that's tried.
    title: Title = "Exhibits 1. 2. 10. 31. 55."
    for _ in 0..crowd { _ = suit.file(lee.client, pat.party_id, title: title) }
    filer = if form == "new-filing" { lee.client } else { suit.clerk }
    tab = filer.open_tab("/cases/{suit.id}/{form}")
    for number in [1, 2, 10, 31, 55] {
      for typed in [Text("{number}"), "{number}."] {
        options = offered(tab, picker, typed)
        expect options[0] == "{number}. {title}" and Set.of(options).size == options.size
      }
    }
  })
}

test "each picker of accounts offers first the one whose address is typed" {
  set_time_limit(5m)
  (button, picker) = each(("Add a party", "Account"), ("Add a lawyer for Acme", "Lawyer"))
  play(() => {
    suit = new_suit()
    _ = suit.add_party("Acme")

    // Each address has every later one in it.
    names = List.filled_by(crowd, i => "{"a".repeat(crowd - i)}l")
    for name in names {
      suit.clerk.send(Server.people.invite("Al", "{name}@example.com", :member))
      change = Edit.of(Profile { name: "Al" }, Profile { name: "Al", bar_number: "1" })
      _ = suit.clerk.send(Server.people.update(id_of(suit.clerk, name), change))
    }

    tab = suit.tab_for(suit.clerk, "parties")
    tab.click(button)
    for name in [names[0], names[30], names[crowd - 1]] {
      for typed in [Text("{name}@example.com"), "{name}@Example.com"] {
        options = offered(tab, picker, typed)
        expect options[0] == "Al ({name}@example.com)" and Set.of(options).size == options.size
      }
    }
  })
}
