// The part of the setup that lists the possible celebrations, and the dialog that changes one.
import icons { Icon }
import widgets/combobox { Combobox }
import widgets/dialog
import ../rules/idea_draft { IdeaDraft, TaskDraft }
import ../rules/party { Currency, Idea, Picture, max_ideas, max_tasks }
import ./pictures { PictureIcon }
import ./unsaved { form_exit }
import ./wording { amount_in, hours }

pub view Ideas(edit ideas: List<Idea>, currency: Currency) {
  // The position of the idea that's open. A new one is just past the end.
  var editing: Int? = none

  fn save(position: Int, idea: Idea) {
    if position < @ideas.size { @ideas[position] = idea } else { @ideas.push(idea) }
    @editing = none
  }

  <section class="sheet">
    <h2>"The celebrations"</h2>
    <p class="hint">
      "These prices are only guesses. Change them to what things cost where you are."
    </p>
    <ul class="ideas bare" tabindex="-1">
      for position, idea in @ideas key idea.name {
        work = hours(idea.tasks.sum(task => Int(task.hours)))
        <li>
          <span class="medallion"><PictureIcon picture={idea.picture}/></span>
          <div class="words">
            <strong>{idea.name}</strong>
            <small>"{idea.place} · {amount_in(currency, idea.cost)} · {work}"</small>
          </div>
          <button class="ghost icon" aria-label="Edit {idea.name}" on.click={@editing = position}>
            <Icon name={icons.pencil}/>
          </button>
          <button
            class="ghost icon"
            aria-label="Remove {idea.name}"
            on.click={@ideas.retain(other => other.name != idea.name)}
          >
            <Icon name={icons.x}/>
          </button>
        </li>
      }
    </ul>
    if @ideas.size < max_ideas {
      <button class="ghost small add" on.click={@editing = @ideas.size}>
        <Icon name={icons.plus}/>"Add a celebration"
      </button>
    }
    if @editing is some(position) {
      <Editor
        ideas={@ideas}
        position={position}
        currency={currency}
        on.save={save(position, value)}
        on.close={@editing = none}
      />
    }
  </section>
}

view Editor(ideas: [Idea], position: Int, currency: Currency, on.save: Idea, on.close) {
  var draft = IdeaDraft(ideas.get(position))
  var problem = ""
  live is_touched = @draft != IdeaDraft(ideas.get(position))
  live exit = form_exit(@is_touched, on.leave: on.close())
  live others = ideas.filter(idea => idea.name != ideas.get(position)?.name)
  live places = Set.of(ideas.map(idea => idea.place)).keys()

  fn save() {
    idea = @draft.finished(@others) catch e {
      @problem = e.reason
      return
    }

    on.save(idea)
  }

  <dialog.Dialog class="editor" aria-label="Celebration" on.close={@exit.leave()}>
    <form autocomplete="off" on.submit={save()}>
      <h2>
        if position < ideas.size { "Change this celebration" } else { "A new celebration" }
      </h2>
      <label>"What is it?" <input placeholder="River cruise" value={edit @draft.name}/></label>
      <div class="pair">
        <label>
          "Where?"
          <Combobox
            text={@draft.place}
            options={@places}
            on.input={@draft.place = value}
            on.pick={@draft.place = value}
          >
            view row(place) { {place} }
          </Combobox>
        </label>
        <label>
          "Cost, in {currency.name}" <input inputmode="numeric" value={edit @draft.cost}/>
        </label>
      </div>
      <div class="pictures" role="group" aria-label="Picture">
        for picture in Picture.all {
          <button
            type="button"
            class="plain medallion"
            aria-label={picture.name}
            aria-pressed={@draft.picture == picture}
            on.click={@draft.picture = picture}
          >
            <PictureIcon picture={picture}/>
          </button>
        }
      </div>
      <Tasks tasks={edit @draft.tasks}/>
      if not @problem.is_empty() { <p class="problem" role="alert">{@problem}</p> }
      <footer>
        <button type="button" class="ghost" on.click={on.close()}>"Discard"</button>
        <button class="primary">"Save"</button>
      </footer>
    </form>
  </dialog.Dialog>
}

view Tasks(edit tasks: List<TaskDraft>) {
  <div class="tasks">
    <span class="hint">"Up to {max_tasks} jobs"</span>
    <span class="hint">"Hours"</span>
    <span class="hint">"Price to hire"</span>
    for i, task in @tasks key task.job.name {
      <label><input type="checkbox" checked={edit @tasks[i].is_needed}/>{task.job.label}</label>
      <input
        inputmode="numeric"
        aria-label="Hours for {task.job.label}"
        disabled={not task.is_needed}
        value={edit @tasks[i].hours}
      />
      <input
        inputmode="numeric"
        aria-label="Price for {task.job.label}"
        disabled={not task.is_needed}
        value={edit @tasks[i].hire}
      />
    }
  </div>
  <p class="hint">"Leave a price blank if only one of the family could do that job."</p>
}
