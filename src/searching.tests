// The voting board's search box.
import test_tabs { css }
import server/scenarios { wait }
import ./helpers { Crew, notices, titles }
import ./main { play }
import ./model/topic { Wording }

with scenarios

test "the search box keeps the topics whose words contain the text, or that have the number"
    with test_tabs {
  play(() => {
    crew = Crew()
    crew.post(["Flaky CI", "ÉTÉ rota", "Like #1"])
    _ = crew.bo.send(crew.rewording(1, Wording { title: "Flaky CI", details: "Red twice a day" }))
    crew.bo.send(crew.voting(3, 2))
    bo = crew.board(crew.bo)
    searches: [(Str, Str)] = [
      (" RED ", "Flaky CI"),
      ("\u{a0}été", "ÉTÉ rota"),
      ("k", "Flaky CI, Like #1"),
      (" #1 ", "Flaky CI"),
      ("e #1", "Like #1"),
      ("#", "Like #1"),
      ("#12", ""),
      ("#99999999999999999999", ""),
      ("ete", ""),
      ("CI Red", ""),
      ("bo", ""),
      (" ", "Flaky CI, ÉTÉ rota, Like #1"),
    ]

    for (typed, kept) in searches {
      bo.type("Search the board", typed)
      expect bo.texts(css(".topic h3")).join(", ") == kept
      expect bo.is_visible("Nothing matches your search.") == kept.is_empty()
      expect bo.is_visible("You have 3 of 5 votes left")
    }
  })
}

test "searching for any of a group's topics keeps its whole card" with test_tabs {
  play(() => {
    crew = Crew().with_four_topics()
    crew.merge(3, 1)
    crew.bo.send(crew.voting(2, 2))
    bo = crew.board(crew.bo)
    for typed in [" RED ", "#3", "#1"] {
      bo.type("Search the board", typed)
      expect titles(bo) == ["Flaky CI", "+ Red builds"]
      expect bo.is_visible("You have 3 of 5 votes left")
    }

    bo.type("Search the board", "#2")
    expect titles(bo) == ["Long standups"]
    bo.type("Search the board", "zzz")
    expect titles(bo).is_empty() and bo.is_visible("Nothing matches your search.")
    bo.type("Search the board", "")
    expect titles(bo) == ["Flaky CI", "+ Red builds", "Long standups", "Slow tests"]

    // A search isn't taken for unsaved typing when its box goes.
    bo.type("Search the board", "red")
    crew.ann.send(crew.closing())
    wait(2s)
    expect notices(bo).is_empty()
  })
}
