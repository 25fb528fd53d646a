// Where a librarian writes a challenge, opens it and closes it.
import calls
import editing { Draft }
import router
import widgets/dialog
import widgets/toasts
import ../../src/holders
import ../../src/manage { Managed }
import ../../src/saved/challenge { Details }
import ./challenge_layout { ChallengeLayout }
import ./details_fields { DetailsFields }
import ./prompt_editor { NewPrompt, PromptList }

view ManageScreen(id: Text) at "/challenges/{id}/manage" in ChallengeLayout {
  live managed = await Server.manage.get(id)
  live counts = await Server.holders.counts(id)

  <div class="with-sidebar">
    <div class="stack">
      <h2>"Prompts"</h2>
      <PromptList id={id} managed={@managed} counts={@counts}/>
      if @managed.stage != :closed { <NewPrompt id={id} existing={@managed.prompts}/> }
    </div>
    <aside class="stack">
      <StageCard id={id} managed={@managed}/>
      if @managed.stage is :open { <JunkCard id={id}/> }
      if @managed.stage != :closed { <DetailsForm id={id} details={@managed.details}/> }
    </aside>
  </div>
}

view StageCard(id: Text, managed: Managed) {
  live decision = calls.deciding_on(managed)

  action close() {
    skip if running

    detail: Text = match managed.waiting_count {
      0 => "The standings will be final."
      1 => "1 book or change still waits for approval, and won't count."
      else => "{managed.waiting_count} books or changes still wait for approval, and won't count."
    }

    if await dialog.confirm("Close this challenge?", detail: detail, accept: "Close it") {
      await Server.manage.close(id, @decision.seen)
    }
  }

  action delete() {
    skip if running

    if await dialog.confirm(
      "Delete this challenge and its prompts?",
      accept: "Delete it",
      is_destructive: true,
    ) {
      await Server.manage.delete(id, @decision.seen)
      router.replace("/")
    }
  }

  <div class="card stack">
    match managed.stage {
      :draft => {
        <p>"Only librarians can see this draft. Open it when the prompts are ready."</p>
        <button class="primary" on.click={await Server.manage.open(id, @decision.seen)}>
          "Open to readers"
        </button>
      }
      :open => {
        <p>"Readers can log and approve books until you close the challenge."</p>
        <button on.click={close()}>"Close challenge"</button>
      }
      :closed => {
        <p>"The standings are final. Nothing can change unless you reopen the challenge."</p>
        <button on.click={await Server.manage.open(id, @decision.seen)}>"Reopen challenge"</button>
      }
    }
    if managed.may_delete {
      <button class="ghost" on.click={delete()}>"Delete challenge"</button>
    }
  </div>
}

view JunkCard(id: Text) {
  action clear() {
    skip if running

    if await dialog.confirm(
      "Clear the junk from this challenge?",
      detail: "Every waiting or sent-back book or change whose reader is disabled will be removed for good. Approved books stay.",
      accept: "Clear it",
      is_destructive: true,
    ) {
      await Server.manage.clear_junk(id)
      toasts.show("Any junk has been cleared.", kind: :success)
    }
  }

  <div class="card stack">
    <p>
      "A disabled reader's waiting and sent-back books and changes hold their prompts and dates in place."
    </p>
    <button on.click={clear()}>"Clear junk"</button>
  </div>
}

view DetailsForm(id: Text, details: Details) {
  var draft = Draft.of(details)

  <form
    class="card"
    edits={edit @draft}
    key={id}
    on.submit={
      await Server.manage.update(id, form)
      toasts.show("Details saved", kind: :success)
    }
  >
    <DetailsFields details={edit @draft}/>
    <button>"Save details"</button>
  </form>
}
