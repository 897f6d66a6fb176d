// From 360 px up, every address and depot's name can be read whole, on a page that fits its screen.
import test_tabs { BrowserTab, css }
import server/scenarios { anonymous, checkpoint }
import ./account { code_mailed_to, signed_in }
import ./main { play }

with scenarios, test_tabs

// The text is shown, and nothing that it's in cuts it off, lets it spill or has to be scrolled.
fn shows_whole(tab: BrowserTab, text: Str) -> Bool {
  holders = css("html, body :not(option)", showing: text)
  tab.is_visible(holders) and not tab.overflows_horizontally(holders)
}

fn are_on_screen(tab: BrowserTab, target: Str, width: Int) -> Bool {
  tab.bounding_boxes(target).all(box => box.x >= 0.0 and box.x + box.width <= F64(width))
}

// ## Addresses

fn join_as(name: Str, email: Str) {
  since = checkpoint()
  anonymous().send(Server.account.join(name, email, "a-password", none))
  anonymous().send(Server.account.join(name, email, "a-password", code_mailed_to(email, since)))
}

test "a manager can tell a mill from a stranger by their addresses, before and after letting them in" {
  set_time_limit(2m)
  mill = "grain.purchasing@prairieflourmills.example.com"
  addresses: List<Text> = [mill, "{mill}.evil.example"]
  play(() => {
    for email in addresses { join_as("Prairie Flour Mills", email) }
    office = signed_in("manager").open_tab("/people")
    for are_waiting in [true, false] {
      for width in [360, 390, 700, 820] {
        office.resize(width, 2000)
        for email in addresses { expect shows_whole(office, email) }
        expect are_on_screen(office, css("main :is(li, td) button"), width)
      }

      if are_waiting {
        for email in addresses { office.click("Let {email} in as a mill") }
      }
    }

    expect not office.is_visible("Waiting to be let in")
  })
}
