// Choosing a person or a story by typing part of its name.
import idmap { Id }
import extra/fuzzy
import ./action { Action }
import ./app { App }
import ./board { Editor, Reporter, Story }
import ./names { appearance }
import ./times { show_minutes }

pub data Choice { name: Text, detail: Text, is_unlikely: Bool = false, action: Action }

pub type Picker {
  pub readonly title: Text,
  pub query: Text = "",
  pub row: Size = 0,
  choices: List<Choice>,
  // These are kept because working them out for each key is slow on a large desk.
  appearances: List<Text>,
  offer: Offer?,
}
  claim @appearances == @choices.map(choice => appearance(choice.name))

// A story, and the reporters who are listed for it.
data Offer { story: Id<Story>, takers: List<Id<Reporter>> }

fn Picker.new(take title: Text, take choices: List<Choice>, take offer: Offer? = none) -> Picker {
  appearances = choices.map(choice => appearance(choice.name))
  Picker { title, choices, appearances, offer }
}

// Returns the positions of the choices that match what has been typed. Any whose whole name was
// typed come first, and then the others, beginning with the best.
pub fn Picker.matches(self) -> List<Size> {
  // Typing a whole name never puts a different one first.
  claim every whole in @choices {
    if appearance(whole.name) == appearance(@query) and not appearance(@query).is_empty() {
      result.first() is some(first)
        and @choices.get(first) is some(choice)
        and appearance(choice.name) == appearance(whole.name)
    }
  }

  ranked =
    fuzzy.query(@query).best_match_indexes(@choices.map(choice => choice.name), @choices.size)
  typed = appearance(@query)
  if typed.is_empty() { return ranked }

  // The search may not have found a whole name at all, since a capital makes it heed case.
  var whole = List<Size>()
  for position, name in @appearances {
    if name == typed { whole.push(position) }
  }

  whole + ranked.filter(position => @appearances[position] != typed)
}

pub fn Picker.choice(self, position: Size) -> read Choice { @choices[position] }

pub fn of_stories(state: App) -> Picker {
  choices = state.outlook.rows.map(row => {
    brief = state.desk.stories.at(row.story).brief
    Choice {
      name: brief.title,
      detail: state.clock.show(brief.deadline),
      action: :go_to(row.story),
    }
  })

  Picker("Find a story", choices)
}

// Lists everyone but the story's own reporter, beginning with whoever has the most time for it.
pub fn of_takers(state: App, story: Id<Story>) -> Picker {
  deadline = state.desk.stories.at(story).brief.deadline
  rooms = state.reporters
    .filter(id => id != state.reporter_of(story))
    .map(id => (id, state.outlook.workloads[id].room(deadline)))

  list_takers(state, story, rooms.sorted_by(((_, room)) => -room).map(((id, _)) => id))
}

fn list_takers(state: App, story: Id<Story>, takers: [Id<Reporter>]) -> Picker {
  job = state.desk.stories.at(story).job(state.clock.now)
  choices = takers.map(id => {
    room = state.outlook.workloads[id].room(job.deadline)
    Choice {
      name: state.desk.reporters.at(id).name,
      detail: "{if room < job.work { "only " } else { "" }}{show_minutes(room)} free",
      is_unlikely: room < job.work,
      action: :assign(story, id),
    }
  })

  title = "Who takes {state.desk.stories.at(story).brief.title} ({show_minutes(job.work)})?"
  Picker(title, choices, Offer { story, takers })
}

// Returns a picker of takers with the hours of a new minute, or none for any other. The order is
// kept, so that Enter picks the person who was selected.
pub fn Picker.updated(self, state: App) -> Picker? {
  offer = try @offer
  Picker { ..list_takers(state, offer.story, offer.takers), query: @query, row: @row }
}

pub fn of_leavers(state: App) -> Picker {
  choices = state.reporters.map(id => Choice {
    name: state.desk.reporters.at(id).name,
    detail: state.outlook.workloads[id].jobs.size.with_noun("story", "stories"),
    action: :begin_departure(id),
  })

  Picker("Who is leaving?", choices)
}

pub fn of_editors(state: App, title: Str, action: fn(Id<Editor>) -> Action) -> Picker {
  choices = state.editors.map(row => Choice {
    name: state.desk.editors.at(row.editor).name,
    detail: row.story_count.with_noun("story", "stories"),
    action: action(row.editor),
  })

  Picker("Who edits {title}?", choices)
}
