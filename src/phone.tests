// What fits on a narrow screen. These need Chromium, so test/phone.sh runs them.
import test_tabs { BrowserTab, browser_only, css, in_row }
import server/scenarios { TestClient, anonymous, checkpoint }
import ./account { mailed_code, signed_in }
import ./helpers { Crew }
import ./main { play }
import ./people
import ./reset
import ./teammates

with scenarios

// Has someone whose name needn't be unique ask to join.
fn applicant(crew: Crew, name: Str, mailbox: Str) -> TestClient {
  (admin, since) = (signed_in("admin"), checkpoint())
  admin.send(Server.people.invite(name, "{mailbox}@example.com", :member))
  anonymous().send(Server.reset.set_password(mailed_code(mailbox, since), "a-password"))
  person = signed_in(mailbox)
  person.send(Server.teammates.ask_to_join(crew.id))
  person
}

fn open_at(person: TestClient, address: Str, width: Int) -> BrowserTab {
  tab = person.open_tab(address)
  tab.resize(width, 640)
  tab
}

test "case 6: a facilitator can tell apart two people who share a name" with test_tabs {
  browser_only()
  play(() => {
    crew = Crew()
    addresses: List<Text> = ["alexandra.johnson1@example.com", "alexandra.johnson2@example.com"]
    for address in addresses { _ = applicant(crew, "Alex Johnson", address.cut('@').0) }
    ann = open_at(crew.ann, "/teams/{crew.id}/members", each(320, 360, 390))
    expect ann.texts(css(".applicants small")) == addresses
    expect not ann.overflows_horizontally(css("html, .applicants small"))
    ann.tap(in_row(addresses[1], "Let Alex Johnson in"))
    ann.tap(in_row(addresses[0], "Decline Alex Johnson"))
    expect ann.texts(css("small")).last() == addresses[1] and ann.count(css(".applicants")) == 0
    expect not ann.overflows_horizontally(css("html, .members small"))

    bo = open_at(crew.bo, "/teams/{crew.id}/members", 320)
    expect bo.is_visible("Alex Johnson") and not bo.has_text(css("main"), "@")
  })
}
