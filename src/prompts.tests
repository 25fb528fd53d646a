import server/scenarios { TestClient }
import ./fixtures { classic, joined, opened, prompts_of, sea, short, translation }
import ./main { play }

test "prompts keep their ids when they're moved, and an id isn't used twice" with scenarios {
  play(() => {
    (librarian, id) = opened()
    librarian.send(Server.prompts.move(id, short, translation))
    librarian.send(Server.prompts.move(id, sea, none))
    expect prompts_of(librarian, id).map(it => it.id) == [short, translation, classic, sea]

    librarian.send(Server.prompts.remove(id, Seen.of(prompts_of(librarian, id)[0])))
    librarian.send(Server.prompts.add(id, Wording { text: "Long" }))
    expect prompts_of(librarian, id).map(it => it.id) == [translation, classic, sea, 5]
    expect librarian.send(Server.prompts.move(id, short, none)) fails e
      and e.message == "That prompt has been removed."
  })
}

test "an open card has from 1 to 50 prompts, which all differ" with scenarios {
  play(() => {
    (librarian, id) = opened()
    expect librarian.send(Server.prompts.add(id, Wording { text: " set at SEA" })) fails e
      and e.message.contains("already on the card")

    all = prompts_of(librarian, id)
    for prompt in all[1..] { librarian.send(Server.prompts.remove(id, Seen.of(prompt))) }
    expect librarian.send(Server.prompts.remove(id, Seen.of(all[0]))) fails e
      and e.message.contains("at least one")

    for number in 2..=50 {
      librarian.send(Server.prompts.add(id, Wording { text: "{number}" }))
    }

    expect librarian.send(Server.prompts.add(id, Wording { text: "51" })) fails e
      and e.message.contains("up to 50")
  })
}

test "a member can't change a prompt" with scenarios {
  play(() => {
    ((_, id), ann) = (opened(), joined("ann"))
    (first, wording) = (copy prompts_of(ann, id)[0], Wording { text: "Anything" })
    change = Edit.of(Wording { text: first.text }, wording)
    expect ann.send(Server.prompts.update(id, sea, change)) fails e and e.kind is :forbidden
    for call in [
      Server.prompts.add(id, wording),
      Server.prompts.move(id, sea, none),
      Server.prompts.remove(id, Seen.of(first)),
    ] {
      expect ann.send(call) fails e and e.kind is :forbidden
    }
  })
}
