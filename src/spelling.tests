// Texts that differ only in their spacing, or in what can't be seen, are the same to a reader.
import calls { Edit, Seen }
import random { Rng }
import unicode
import server/scenarios
import ./books { Entry }
import ./fixtures { edit_book, entry, opened, sea, short, verdicts_on }
import ./main { play }
import ./prompts { Wording }

expect loose_key_of("Résumé") != loose_key_of("Resume")

// Any of Unicode's spaces, control characters or invisible ones.
fn any_gap(edit dice: Rng) -> Char {
  property = ["White_Space", "Cc", "Default_Ignorable_Code_Point"][dice.below(3)]
  ranges = unicode.property_ranges(property) else panic("not a property")
  at = 2 * dice.below(ranges.size / 2)
  Char.of(ranges[at] + dice.below(ranges[at + 1] - ranges[at] + 1)) else panic("not a character")
}

// A gap may even come between a letter and its accent.
fn respelled(edit dice: Rng, text: Str) -> Text {
  var spelling = ""
  for c in unicode.nfd(text).chars {
    spelling.push_char(if dice.below(2) == 0 { unicode.upper_char(c) } else { c })
    if dice.below(4) == 0 { spelling.push_char(any_gap(edit dice)) }
  }

  spelling
}

test "no respelling makes a second book, but another word does" (seed: u32) with scenarios {
  set_time_limit(2m)
  play(() => {
    (reader, id) = opened()
    var dice = random.new(seed)
    first = Entry { ..entry("Les Misérables", [sea]), author: "Victor Hugo" }
    again = Entry {
      ..first,
      title: respelled(edit dice, first.title),
      author: respelled(edit dice, first.author),
    }

    _ = reader.send(Server.books.log(id, first))
    _ = reader.send(Server.books.log(id, Entry { ..again, title: "{again.title} 2" }))
    sequel = copy reader.send(Server.books.mine(id))[0]
    expect reader.send(Server.books.log(id, again)) fails e and e.message.contains("already logged")
    expect reader.send(
      Server.books.update(sequel.id, verdicts_on(sequel), Edit.of(sequel.entry, again))
    ) fails e and e.message.contains("already logged")
  })
}

test "nor does one make a second prompt" (seed: u32) with scenarios {
  set_time_limit(2m)
  play(() => {
    (librarian, id) = opened()
    var dice = random.new(seed)
    again = Wording { text: respelled(edit dice, "Set at sea") }
    expect librarian.send(Server.prompts.add(id, again)) fails e
      and e.message.contains("already on the card")
    change = Edit.of(Wording { text: "Short" }, again)
    expect librarian.send(Server.prompts.update(id, short, change)) fails e
      and e.message.contains("already on the card")
    librarian.send(Server.prompts.add(id, Wording { text: "{again.text}?" }))
  })
}

test "a Turkish title isn't logged again in capitals, nor given to another book" with scenarios {
  play(() => {
    (ann, id) = opened()
    first = Entry { ..entry("Benim Adım Kırmızı", [sea]), author: "Orhan Pamuk" }
    again = Entry { ..first, title: "BENİM ADIM KIRMIZI", author: "ORHAN PAMUK", ticks: [short] }
    _ = ann.send(Server.books.log(id, first))
    expect ann.send(Server.books.log(id, again)) fails e and e.message.contains("already logged")
    _ = ann.send(Server.books.log(id, entry("Emma", [short])))
    expect edit_book(ann, id, "Emma", again) fails e and e.message.contains("already logged")
  })
}

test "I, ı, İ and i are one letter, and other accents count" with scenarios {
  (first, second, is_repeat) = each(
    ("Işık", "IŞIK", true),
    ("İnce Memed", "ince memed", true),
    ("Kır", "Kir", true),
    ("Işık", "Isik", false),
    ("Résumé", "Resume", false),
    ("Οδύσσεια", "ΟΔΥΣΣΕΙΑ", false),
  )
  play(() => {
    (ann, id) = opened()
    _ = ann.send(Server.books.log(id, entry(first, [sea])))
    reply = ann.post_call(Server.books.log(id, entry(second, [short])))
    expect if is_repeat { reply.contains("already logged") } else { reply.status() == 200 }
  })
}

test "a Turkish prompt isn't added again in capitals" with scenarios {
  play(() => {
    (librarian, id) = opened()
    librarian.send(Server.prompts.add(id, Wording { text: "Bir şiir kitabı" }))
    expect librarian.send(Server.prompts.add(id, Wording { text: "BİR ŞİİR KİTABI" })) fails e
      and e.message.contains("already on the card")
  })
}
