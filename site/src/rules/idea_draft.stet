// A celebration that's being written or changed, and may have blanks.
import unicode
import ./party { Hours, Idea, Job, Money, Picture, Task, is_same_name }
import ./unfinished { Unfinished }

pub data TaskDraft { job: Job, is_needed: Bool, hours: Hours?, hire: Money? }

pub data IdeaDraft {
  name: Text,
  picture: Picture,
  place: Text,
  cost: Money?,
  tasks: List<TaskDraft>,
}

pub fn IdeaDraft.new(idea: Idea?) -> IdeaDraft {
  tasks = Job.all.map(job => {
    task = idea?.tasks.first_where(it => it.job == job)
    TaskDraft { job, is_needed: task is not none, hours: task?.hours, hire: task?.hire }
  })

  IdeaDraft {
    name: idea?.name else "",
    picture: idea?.picture else :cake,
    place: idea?.place else "",
    cost: idea?.cost,
    tasks,
  }
}

pub fn IdeaDraft.finished(self, others: [Idea]) -> Idea {
  // A place keeps the spelling that it already has, so that nobody is asked about it twice.
  known_place = others.first_where(other => is_same_name(other.place, @place))?.place
  idea = Idea {
    name: unicode.trim(@name),
    picture: @picture,
    place: known_place else Text(unicode.trim(@place)),
    cost: @cost else fail Unfinished { reason: "Say what it costs, even if it’s 0." },
    tasks: @tasks.filter(task => task.is_needed).map(task => task.finished()),
  }

  if idea.problem(others) is some(reason) { fail Unfinished { reason } }
  idea
}

fn TaskDraft.finished(self) -> Task {
  hours = @hours else fail Unfinished { reason: "Give the hours for “{@job.label}”." }
  Task { job: @job, hours, hire: @hire }
}
