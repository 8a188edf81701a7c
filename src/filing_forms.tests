// What the three forms for a filing have in common.
import test_tabs { BrowserTab, css }
import server/scenarios { wait }
import ./main { play }
import ./scenes { Cast, fill_in_document, on_march_10 }

with scenarios, test_tabs

table Form | path: Str    | heading: Str               | button: Str       | verb: Str {
  direct   | "new-filing" | "New filing"               | "File and serve"  | "Filed"
  court    | "new-order"  | "New order or notice"      | "Enter and serve" | "Entered"
  paper    | "new-paper"  | "Filing received on paper" | "Enter and serve" | "Entered"
}

// Opens the form from the case's screen, and fills it in for everyone.
fn Form.fill_in(self, cast: Cast) -> BrowserTab {
  tab = cast.suit.tab_for(if self is :direct { cast.lee.client } else { cast.suit.clerk })
  tab.click(css("a[href$='/{@path}']"))
  if self is :court { tab.type("Judge", "Judge Amari") }
  if self is :paper {
    tab.type("On behalf of", "pat")
    tab.type("Signed by", "lee")
  }

  fill_in_document(tab)
  tab
}

test "each form shows the list for the audience that's chosen, and gives way to the filing's page" {
  set_time_limit(2m)
  (form, is_for_lawyers) = (Form.all[each(0..3)], each(false, true))
  play(() => {
    cast = on_march_10()
    tab = form.fill_in(cast)
    expect tab.texts(css("h1")) == [form.heading] and tab.texts(css(".back")) == ["Pat v. Dee"]
    if is_for_lawyers { tab.click("Lawyers only") }
    shown = tab.texts(css(".service"))
    expect tab.count(css(".service.danger")) == if is_for_lawyers { 2 } else { 0 }

    tab.click(form.button)
    expect tab.is_visible("{form.verb} as no. 1.") and tab.texts(css(".issued .service")) == shown
    expect tab.address() == "/cases/{cast.suit.id}/filings/1"
    tab.back()
    expect tab.is_visible("Docket") and not tab.is_visible(form.button)
  })
}

test "each form stops the first press after its own list has changed, and not after the other has" {
  set_time_limit(2m)
  (form, is_for_lawyers) = (Form.all[each(0..3)], each(false, true))
  play(() => {
    cast = on_march_10()
    tab = form.fill_in(cast)
    if is_for_lawyers { tab.click("Lawyers only") }

    // Bo is flagged for a lawyers-only filing, whatever his address is.
    cast.suit.set_address(cast.bo, "7 Mill Rd")
    wait(5s)
    tab.click(form.button)
    if not is_for_lawyers {
      expect cast.suit.titles_for(cast.suit.clerk).is_empty()
      expect tab.is_visible("By post to 7 Mill Rd") and tab.count(css(".form-error")) == 1
      tab.click(form.button)
    }

    expect cast.suit.titles_for(cast.suit.clerk) == ["Ruling"]
  })
}

test "each form has its typing and its list again after a reload, or after Back" {
  set_time_limit(2m)
  (form, reloads) = (Form.all[each(0..3)], each(false, true))
  play(() => {
    tab = form.fill_in(on_march_10())
    tab.click("Lawyers only")
    wait(5s)
    if reloads {
      tab.reload()
    } else {
      tab.click("Cases")
      tab.back()
    }

    wait(5s)
    expect tab.value("Text") == "So ordered." and tab.count(css(".service.danger")) == 2
    tab.click(form.button)
    expect tab.count(css(".issued .service.danger")) == 2
  })
}
