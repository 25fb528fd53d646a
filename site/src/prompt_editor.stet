// A librarian's list of prompts, and the forms that add and edit one.
import calls
import editing { Draft }
import icons { Icon }
import extra/sortable { Sortable }
import widgets/dialog
import ../../src/holders { Count }
import ../../src/manage { Managed }
import ../../src/prompts { Wording }
import ../../src/saved/challenge { Prompt, PromptText }
import ./layout { Empty, Field }
import ./prompt_holders { HolderCount, HolderList }

const ideas: List<PromptText> = [
  "A book in translation", "A book set at sea", "A debut novel", "A book over 100 years old",
  "Under 200 pages", "A true story", "A one-word title", "A book of poems", "A mystery",
  "Set in the future", "Told in letters", "A book about an animal", "A graphic novel",
  "A prize winner", "A retold myth", "A book that a friend loves",
]

pub view PromptList(id: Text, managed: Managed, counts: List<Count>) {
  var editing_id: Int? = none
  var listing_id: Int? = none

  // A prompt that has been dropped stays in its new place while that's being saved.
  live shown = {
    var ordered = copy managed.prompts
    for call in Server.prompts.move.pending {
      at = ordered.find_where(it => it.id == call.args.prompt_id) else continue
      moved = ordered.remove(at)
      ordered.insert(ordered.find_where(it => it.id == call.args.before) else ordered.size, moved)
    }

    ordered
  }

  if @shown.is_empty() {
    <Empty title="No prompts yet">"Each prompt is a square on the readers' cards."</Empty>
  } else if managed.stage is :closed {
    <ul class="list">
      for prompt in @shown {
        <li>
          <div>{prompt.text}</div>
          <HolderCount prompt={prompt} counts={counts} on.choose={@listing_id = prompt.id}/>
        </li>
      }
    </ul>
  } else {
    <Sortable
      items={@shown}
      id={prompt => prompt.id}
      name={prompt => prompt.text}
      label="Prompts in order"
      by_handle_only={true}
      on.move={Server.prompts.move(id, value.id, value.before)}
    >
      view row(prompt) {
        <PromptRow id={id} prompt={prompt} on.choose={@editing_id = prompt.id}>
          if managed.stage is :open {
            <HolderCount prompt={prompt} counts={counts} on.choose={@listing_id = prompt.id}/>
          }
        </PromptRow>
      }
    </Sortable>
  }
  if managed.prompts.first_where(it => it.id == @editing_id) is some(prompt) {
    <EditPrompt id={id} prompt={prompt} on.close={@editing_id = none}/>
  }
  if managed.prompts.first_where(it => it.id == @listing_id) is some(prompt) {
    <HolderList id={id} prompt={prompt} key={prompt.id} on.close={@listing_id = none}/>
  }
}

view PromptRow(id: Text, prompt: Prompt, children: view(), on.choose) {
  live decision = calls.deciding_on(prompt)

  <div class="prompt-row">
    <div><b>{prompt.text}</b><small class="muted">{prompt.hint}</small></div>
    children()
    <button class="ghost icon" aria-label="Edit {prompt.text}" on.click={on.choose()}>
      <Icon name={icons.pencil}/>
    </button>
    <button
      class="ghost icon"
      aria-label="Remove {prompt.text}"
      on.click={await Server.prompts.remove(id, @decision.seen)}
    >
      <Icon name={icons.trash_2}/>
    </button>
  </div>
}

view EditPrompt(id: Text, prompt: Prompt, on.close) {
  var draft = Draft.of(Wording { text: prompt.text, hint: prompt.hint })

  <dialog.Dialog aria-label="Edit a prompt" on.close={on.close()}>
    <form
      edits={edit @draft}
      key={prompt.id}
      on.submit={
        await Server.prompts.update(id, prompt.id, form)
        on.close()
      }
    >
      <h2>"Edit a prompt"</h2>
      <Field label="Prompt" value={edit @draft.text} required/>
      <Field label="Hint" value={edit @draft.hint}/>
      <footer>
        <button type="button" on.click={on.close()}>"Cancel"</button>
        <button class="primary">"Save prompt"</button>
      </footer>
    </form>
  </dialog.Dialog>
}

pub view NewPrompt(id: Text, existing: List<Prompt>) {
  live unused_ideas = ideas.filter(idea => existing.all(prompt => prompt.text != idea))

  <form
    class="card"
    on.submit={
      await Server.prompts.add(id, form)
      form.reset()
    }
  >
    <div class="field-pair">
      <Field label="New prompt" name="text" required autocomplete="off"/>
      <Field label="Hint (optional)" name="hint" autocomplete="off"/>
    </div>
    <button>"Add prompt"</button>
  </form>
  if not @unused_ideas.is_empty() {
    <div class="row">
      <span class="muted">"Or borrow one:"</span>
      for idea in @unused_ideas[..min(@unused_ideas.size, 5)] key idea {
        <button class="small" on.click={await Server.prompts.add(id, Wording { text: idea })}>
          <Icon name={icons.plus}/>
          {idea}
        </button>
      }
    </div>
  }
}
