import calls { Seen }
import test_tabs { BrowserTab, css }
import server/scenarios { becomes_true }
import ./account { joined }
import ./approvals
import ./books
import ./fixtures {
  approve_all, classic, entry, log_approved, next_review, opened, sea, short, translation,
}
import ./main { play }

with scenarios

// Each of the four squares, as "prompt: title".
pub fn squares(tab: BrowserTab) -> List<Text> {
  [1, 2, 3, 4].map(n => tab.texts(css(".squares li:nth-child({n}) :is(.prompt, cite)")).join(": "))
}

test "the card rearranges itself as books are approved" with test_tabs {
  play(() => {
    ((bo, id), ann) = (opened(), joined("ann"))
    tab = ann.open_tab("/")
    tab.click("Spring Reading")
    expect squares(tab) == ["Set at sea", "In translation", "A classic", "Short"]
    expect tab.is_visible("0 of 4 prompts filled")

    log_approved(ann, bo, id, entry("Odyssey", [sea, classic]))
    expect becomes_true(15s, () => tab.is_visible("1 of 4 prompts filled"))
    expect squares(tab) == ["Set at sea: Odyssey", "In translation", "A classic", "Short"]

    for title in ["Jaws", "Typee"] { log_approved(ann, bo, id, entry(title, [sea])) }
    expect becomes_true(15s, () => tab.texts(css(".spare cite")) == ["Typee"])
    expect squares(tab) == ["Set at sea: Jaws", "In translation", "A classic: Odyssey", "Short"]
    expect tab.is_visible("2 of 4 prompts filled") and not tab.is_visible("Full card!")

    for title in ["Candide", "Silk"] {
      log_approved(ann, bo, id, entry(title, [translation, short]))
    }

    expect becomes_true(15s, () => tab.is_visible("Full card!"))
  })
}

test "books that don't count yet are mentioned beside the score" with test_tabs {
  play(() => {
    ((bo, id), ann) = (opened(), joined("ann"))
    for title in ["Emma", "Jaws", "Typee"] {
      _ = ann.send(Server.books.log(id, entry(title, [sea])))
    }

    bo.send(Server.approvals.send_back(Seen.of(next_review(bo, id)), "No"))
    tab = ann.open_tab("/challenges/{id}")
    expect tab.texts(css(".score, .tally .status"))
      == ["0 of 4 prompts filled", "2 books waiting for approval", "1 book sent back"]
  })
}

test "the form foretells the moves that the card then reports" with test_tabs {
  play(() => {
    ((bo, id), ann) = (opened(), joined("ann"))
    log_approved(ann, bo, id, entry("Odyssey", [sea, translation]))
    log_approved(ann, bo, id, entry("Candide", [translation, classic]))
    log_approved(ann, bo, id, entry("Silk", [short]))
    tab = ann.open_tab("/challenges/{id}/log")
    tab.type("Title", "Jaws")
    tab.type("Author", "Peter Benchley")
    tab.click("Short")
    expect tab.has_text(css(".forecast"), "it would be a spare")
    tab.click("Set at sea")
    knock_ons: List<Text> = ["Odyssey moves to “In translation”", "Candide moves to “A classic”"]
    expect tab.is_visible("Once it's approved, this fills “Set at sea” and takes your score to 4.")
    expect tab.texts(css(".knock-on")) == knock_ons

    tab.click("Ask for approval")
    approve_all(bo, id)
    tab.visit("/challenges/{id}")
    expect squares(tab)
      == ["Set at sea: Jaws", "In translation: Odyssey", "A classic: Candide", "Short: Silk"]
    expect tab.texts(css(".step p"))[0] == "Jaws takes “Set at sea”"
    expect tab.texts(css(".knock-on")) == knock_ons
  })
}
