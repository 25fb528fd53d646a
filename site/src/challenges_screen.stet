// The first screen, which lists the challenges.
import editing { Draft }
import icons { Icon }
import router
import widgets/dialog
import ../../src/account
import ../../src/challenges { Listed }
import ../../src/manage
import ../../src/saved/challenge { Details, Stage }
import ./dates { Dates }
import ./details_fields { DetailsFields }
import ./layout { Empty, Shell }
import ./shelf { Shelf }

view ChallengesScreen() at "/" in Shell {
  live all = await Server.challenges.list()
  live is_librarian = await Server.account.is_librarian()
  var is_creating = false

  <header>
    <hgroup>
      <h1>"Challenges"</h1>
      <p>"One book, one prompt. Read what you like, and we'll find the best fit."</p>
    </hgroup>
    if @is_librarian {
      <button class="primary" on.click={@is_creating = true}>
        <Icon name={icons.plus}/>
        "New challenge"
      </button>
    }
  </header>
  if @all.is_empty() {
    <Empty title="No challenges yet">"When a librarian opens one, it will be here."</Empty>
  }
  <Group title="Open now" stage={:open} all={@all}/>
  <Group title="Drafts" stage={:draft} all={@all}/>
  <Group title="Finished" stage={:closed} all={@all}/>
  if @is_creating { <NewChallenge on.close={@is_creating = false}/> }
}

view Group(title: Str, stage: Stage, all: List<Listed>) {
  live shown = all.filter(listed => listed.stage == stage)

  if not @shown.is_empty() {
    <section>
      <h2>{title}</h2>
      <ul class="challenges">
        for listed in @shown { <ChallengeRow listed={listed}/> }
      </ul>
    </section>
  }
}

view ChallengeRow(listed: Listed) {
  live details = listed.details

  <li class="card">
    <div class="about">
      <h3>
        if listed.stage is :draft {
          <a href="/challenges/{listed.id}/manage">{@details.title}</a>
        } else {
          <a href="/challenges/{listed.id}">{@details.title}</a>
        }
      </h3>
      <Dates details={@details} stage={listed.stage}/>
      <p>{@details.blurb}</p>
    </div>
    if listed.stage != :draft {
      verb = if listed.stage is :open { "You've filled" } else { "You filled" }
      <div class="so-far">
        <Shelf squares={listed.squares}/>
        <span class="muted">
          "{verb} {listed.squares.count(it => it)} of {listed.squares.size}"
        </span>
      </div>
    }
  </li>
}

view NewChallenge(on.close) {
  var draft = Draft<Details>.blank()

  <dialog.Dialog aria-label="Start a challenge" on.close={on.close()}>
    <form
      edits={edit @draft}
      key={1}
      on.submit={
        id = await Server.manage.create(form)
        router.push("/challenges/{id}/manage")
      }
    >
      <h2>"Start a challenge"</h2>
      <DetailsFields details={edit @draft}/>
      <footer>
        <button type="button" on.click={on.close()}>"Cancel"</button>
        <button class="primary">"Create draft"</button>
      </footer>
    </form>
  </dialog.Dialog>
}
