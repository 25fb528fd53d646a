// Goes around each of a challenge's screens, with its name and the links between them.
import icons { Icon }
import router
import ../../src/challenges
import ./dates { Dates }
import ./layout { Shell }

pub view ChallengeLayout(id: Text, children: view()) at "/challenges/{id}" in Shell {
  live overview = await Server.challenges.overview(id)

  <title>{@overview.details.title}</title>
  <header>
    <hgroup>
      <h1>{@overview.details.title}</h1>
      <Dates details={@overview.details} stage={@overview.stage}/>
    </hgroup>
    if @overview.stage is :open and router.segments().get(2) != "log" {
      <a class="button primary" href="/challenges/{id}/log">
        <Icon name={icons.book_plus}/>"Log a book"
      </a>
    }
  </header>
  <nav class="sections" aria-label="This challenge">
    <SectionLink section="" href="/challenges/{id}">"Card"</SectionLink>
    <SectionLink section="books" href="/challenges/{id}/books">"My books"</SectionLink>
    if @overview.stage is :open {
      <SectionLink section="approve" href="/challenges/{id}/approve">
        if @overview.may_judge { "Approve" } else { "Waiting" }
        if @overview.may_judge and @overview.to_approve > 0 {
          <span class="badge primary">"{@overview.to_approve}"</span>
        }
      </SectionLink>
    }
    <SectionLink section="standings" href="/challenges/{id}/standings">"Standings"</SectionLink>
    if @overview.may_manage {
      <SectionLink section="manage" href="/challenges/{id}/manage">"Manage"</SectionLink>
    }
  </nav>
  children()
}

view SectionLink(section: Str, children: view(), ...a) {
  live current = router.segments().get(2) else ""

  <a aria-current={if @current == section { "page" }} ...>
    children()
  </a>
}
