// What fits on a narrow screen. These need Chromium, so test/phone.sh runs them.
import test_tabs { BrowserTab, browser_only, css, in_row }
import server/scenarios { TestClient }
import ./account { signed_in }
import ./action_items
import ./helpers { Crew, titles }
import ./main { play }
import ./model/action_item { Commitment }
import ./people { invited }

with scenarios

fn open_at(person: TestClient, address: Str, width: Int) -> BrowserTab {
  tab = person.open_tab(address)
  tab.resize(width, 640)
  tab
}

test "a facilitator can tell apart two people who share a name" with test_tabs {
  browser_only()
  play(() => {
    crew = Crew()
    addresses: List<Text> = ["alexandra.johnson1@example.com", "alexandra.johnson2@example.com"]
    for address in addresses {
      invited("Alex Johnson", address: address).0.send(crew.asking_to_join())
    }

    ann = open_at(crew.ann, "/teams/{crew.id}/members", each(320, 360, 390))
    expect ann.texts(css(".applicants small")) == addresses
    expect not ann.overflows_horizontally(css("html, .applicants small"))
    ann.tap(in_row(addresses[1], "Let Alex Johnson in"))
    ann.tap(in_row(addresses[0], "Decline Alex Johnson"))
    expect ann.texts(css("small")).last() == addresses[1] and ann.count(css(".applicants")) == 0
    expect not ann.overflows_horizontally(css("html, .members small"))

    bo = open_at(crew.bo, "/teams/{crew.id}/members", 320)
    expect bo.is_visible("Alex Johnson") and not bo.has_text(css("main"), "@")
  })
}

// An address can have 254 bytes.
fn longest_address(letter: Str) -> Text {
  "{letter.repeat(64)}@{"w".repeat(63)}.{"w".repeat(63)}.{"w".repeat(57)}.com"
}

test "nothing in a list that names people is cut off, or needs scrolling sideways" with test_tabs {
  browser_only()
  set_time_limit(3m)
  play(() => {
    crew = Crew()
    name = each("W".repeat(100), "Alexandra Montgomery-Johnson", "語".repeat(100))
    (reader, _) = invited(name, address: longest_address("m"))
    reader.send(crew.asking_to_join())
    crew.ann.send(crew.giving_role(name, :facilitator))
    chore = Commitment { text: "Chore", owner_id: crew.id_of(name) }
    crew.ann.send(Server.action_items.add(crew.id, chore))
    invited(name, address: longest_address("w")).0.send(crew.asking_to_join())
    invited("Al", address: "alexandra.montgomery.johnson@example.com").0.send(crew.asking_to_join())

    // The reader's own name is in the bar at the top too.
    (tab, admin) = (crew.board(reader), signed_in("admin").open_tab("/people"))
    for link in ["Actions", "Members"] {
      tab.click(css("nav a", showing: link))
      expect_whole(tab, name)
    }

    expect_whole(admin, name)
    expect ["m", "w"].all(letter => tab.is_visible(longest_address(letter)))
  })
}

fn expect_whole(tab: BrowserTab, name: Str) {
  expect tab.has_text(css(".list"), name)
  for width in [320, 360, 390, 600, 700, 800, 900, 1280] {
    tab.resize(width, 640)
    expect not tab.overflows_horizontally(css("html, .list, .list *"))
  }
}

test "the “Posted by” menu works by touch, and fits a phone even with the longest name"
    with test_tabs {
  browser_only()
  play(() => {
    (crew, name) = (Crew().with_four_topics(), "W".repeat(100))
    (newcomer, _) = invited(name, address: "w@example.com")
    crew.let_in(newcomer, name)
    crew.post(["Retries"], by: newcomer)
    ann = crew.board(crew.ann)
    ann.resize(320, 640)
    ann.tap("Posted by")
    expect not ann.overflows_horizontally(css("html, [role=listbox]"))
    ann.tap(css("[role=option]", showing: name))
    expect titles(ann) == ["Retries"] and not ann.overflows_horizontally(css("html"))
  })
}
