// What's claimed of the standings.
part of standings

spec fn Standing.is_right(self, db: State, challenge_id: Str) -> Bool {
  db.challenges.row(challenge_id) is some(saved)
    and @has_its_mark(db, saved)
    and any counted: List<Approved> {
      not counted.is_empty()
        and access.are_all_approved(counted, db, challenge_id, @reader_id)
        and @is_true_to(saved.prompts, counted)
    }
}

// A closed challenge goes by the roles that people had when it closed.
spec fn Standing.has_its_mark(self, db: State, saved: Challenge) -> Bool {
  if saved.stage is :closed {
    @is_librarian == saved.librarians_at_close.has(@reader_id)
  } else {
    @is_librarian == (db.librarians.row(@reader_id) is not none)
  }
}

spec fn Standing.is_true_to(self, prompts: [Prompt], books: [Approved]) -> Bool {
  is_best_score(scoring.ticks_of(books), @score)
    and @score + @spares == books.size
    and (any filled: Arrangement {
      is_allowed(scoring.ticks_of(books), filled)
        and @squares == prompts.map(prompt => filled.has(prompt.id))
    })
    and if scoring.fit_together(prompts, books) { @squares.count(is_filled => is_filled) == @score }
}

spec fn unranked(standing: Standing) -> Standing { Standing { ..standing, place: none } }

spec fn is_listed(standings: [Standing], reader_id: Str) -> Bool {
  any standing in standings { standing.reader_id == reader_id }
}

// A librarian has no place. Anyone else's is one more than the number of those others who scored
// higher.
spec fn have_their_places(standings: [Standing]) -> Bool {
  every standing in standings {
    if standing.is_librarian {
      standing.place is none
    } else {
      standing.place is some(place)
        and place
          == 1 + standings.count(other => not other.is_librarian and other.score > standing.score)
    }
  }
}

// Librarians come after everyone else, and each group has its highest score first.
spec fn are_ranked(standings: [Standing]) -> Bool {
  have_their_places(standings) and every i in 1..standings.size {
    if standings[i - 1].is_librarian == standings[i].is_librarian {
      standings[i - 1].score >= standings[i].score
    } else {
      standings[i].is_librarian
    }
  }
}

// Nobody is placed behind someone who scored no more than they did, or level with one who scored
// less.
pub proof fn places_are_fair(standings: List<Standing>, i: Int, j: Int) {
  require are_ranked(standings) and 0 <= i < standings.size and 0 <= j < standings.size
  claim if standings[i].place is some(one) and standings[j].place is some(other) {
    (one < other) == (standings[i].score > standings[j].score)
  }
}

proof fn ranking_keeps_the_rows(
  after: [Standing],
  before: [Standing],
  db: State,
  challenge_id: Str,
) {
  require is_permutation(after.map(unranked), before.map(unranked))
  require every standing in before { standing.is_right(db, challenge_id) }
  require before.all_distinct(standing => standing.reader_id)
  claim every standing in after { standing.is_right(db, challenge_id) }
  claim after.all_distinct(standing => standing.reader_id)
  claim every standing in before { is_listed(after, standing.reader_id) }

  permutation_distinct(after.map(unranked), before.map(unranked), standing => standing.reader_id)
}
