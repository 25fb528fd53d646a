// Texts that differ only in their spacing, or in what can't be seen, are the same to a reader.
import calls { Edit }
import random { Rng }
import unicode
import server/scenarios
import ./books { Entry }
import ./fixtures { edit_book, entry, feedback_on, opened, sea, short }
import ./main { play }
import ./prompts { Wording }

expect loose_key_of("Résumé") != loose_key_of("Resume")

// Every character that has another case, in any alphabet.
fn cased_letters() -> List<Text> {
  var letters = List<Text>()
  for code in 0..0x20000 {
    letter: Text = "{Char.of(code) else continue}"
    if unicode.upper(letter) != letter or unicode.lower(letter) != letter { letters.push(letter) }
  }

  letters
}

// In capitals and in small letters, as most languages write them and then as Turkish does.
fn casings(text: Str) -> List<Text> {
  [
    unicode.upper(text),
    unicode.lower(text),
    unicode.upper(text.replace("i", "İ")),
    unicode.lower(text.replace("İ", "i").replace("I", "ı")),
  ]
}

// An acute, a dot above, a diaeresis, a dot below and a cedilla.
const accents: List<Text> = ["\u{301}", "\u{307}", "\u{308}", "\u{323}", "\u{327}"]

test "no letter differs from itself in another case, whatever accent it has" {
  for letter in cased_letters() {
    for text in [letter] + accents.map(accent => unicode.nfd(letter + accent)) {
      for other in casings(text) {
        expect key_of(other) == key_of(text) and loose_key_of(other) == loose_key_of(text)
      }
    }
  }
}

test "every accent makes another letter, apart from a dot above an i" {
  for letter in "abcdefghijklmnopqrstuvwxyzIıİαιие".chars {
    for accent in accents {
      is_same = "iIıİ".contains("{letter}") and accent == "\u{307}"
      expect (key_of("i{letter}{accent}s") == key_of("i{letter}s")) == is_same
      expect (loose_key_of("i{letter}{accent}s") == loose_key_of("i{letter}s")) == is_same
    }
  }
}

// Any of Unicode's spaces, control characters or invisible ones.
fn any_gap(edit dice: Rng) -> Char {
  property = ["White_Space", "Cc", "Default_Ignorable_Code_Point"][dice.below(3)]
  ranges = unicode.property_ranges(property) else panic("not a property")
  at = 2 * dice.below(ranges.size / 2)
  Char.of(ranges[at] + dice.below(ranges[at + 1] - ranges[at] + 1)) else panic("not a character")
}

// A gap may even come between a letter and its accent.
fn respelled(edit dice: Rng, text: Str) -> Text {
  var spelling = ""
  for letter in text.chars {
    choices = casings("{letter}")
    for c in unicode.nfd(choices[dice.below(choices.size)]).chars {
      spelling.push_char(c)
      if dice.below(4) == 0 { spelling.push_char(any_gap(edit dice)) }
    }
  }

  spelling
}

test "no respelling makes a second book, but another word does" (seed: u32) with scenarios {
  set_time_limit(2m)
  play(() => {
    (reader, id) = opened()
    var dice = random.new(seed)
    first = Entry { ..entry("Les Misérables", [sea]), author: "Victor Hugo" }
    again = Entry {
      ..first,
      title: respelled(edit dice, first.title),
      author: respelled(edit dice, first.author),
    }

    _ = reader.send(Server.books.log(id, first))
    _ = reader.send(Server.books.log(id, Entry { ..again, title: "{again.title} 2" }))
    sequel = copy reader.send(Server.books.mine(id))[0]
    expect reader.send(Server.books.log(id, again)) fails e and e.message.contains("already logged")
    expect reader.send(
      Server.books.update(sequel.id, feedback_on(sequel), Edit.of(sequel.entry, again))
    ) fails e and e.message.contains("already logged")
  })
}

test "no respelling makes a second prompt, but a question mark does" (seed: u32) with scenarios {
  set_time_limit(2m)
  play(() => {
    (librarian, id) = opened()
    var dice = random.new(seed)
    again = Wording { text: respelled(edit dice, "In translation") }
    expect librarian.send(Server.prompts.add(id, again)) fails e
      and e.message.contains("already on the card")
    change = Edit.of(Wording { text: "Short" }, again)
    expect librarian.send(Server.prompts.update(id, short, change)) fails e
      and e.message.contains("already on the card")
    librarian.send(Server.prompts.add(id, Wording { text: "{again.text}?" }))
  })
}

test "a Turkish title isn't logged again in capitals, nor given to another book" with scenarios {
  play(() => {
    (ann, id) = opened()
    first = Entry { ..entry("Benim Adım Kırmızı", [sea]), author: "Orhan Pamuk" }
    again = Entry { ..first, title: "BENİM ADIM KIRMIZI", author: "ORHAN PAMUK", ticks: [short] }
    _ = ann.send(Server.books.log(id, first))
    expect ann.send(Server.books.log(id, again)) fails e and e.message.contains("already logged")
    _ = ann.send(Server.books.log(id, entry("Emma", [short])))
    expect edit_book(ann, id, "Emma", again) fails e and e.message.contains("already logged")
  })
}

test "I, ı, İ and i are one letter, and other accents count" with scenarios {
  (first, second, is_repeat) = each(
    ("Işık", "IŞIK", true),
    ("İnce Memed", "ince memed", true),
    ("Kır", "Kir", true),
    ("Işık", "Isik", false),
    ("Résumé", "Resume", false),
    ("Οδύσσεια", "ΟΔΥΣΣΕΙΑ", false),
  )
  play(() => {
    (ann, id) = opened()
    _ = ann.send(Server.books.log(id, entry(first, [sea])))
    reply = ann.post_call(Server.books.log(id, entry(second, [short])))
    expect if is_repeat { reply.contains("already logged") } else { reply.status() == 200 }
  })
}

test "a Turkish prompt isn't added again in capitals" with scenarios {
  play(() => {
    (librarian, id) = opened()
    librarian.send(Server.prompts.add(id, Wording { text: "Bir şiir kitabı" }))
    expect librarian.send(Server.prompts.add(id, Wording { text: "BİR ŞİİR KİTABI" })) fails e
      and e.message.contains("already on the card")
  })
}
