// Gathers the steps that are done, and those to come, into the chapters that the plan shows.
import ./parts { Part }
import ./steps { Step }

pub type Topic = controller | parts(Part) | checkpoint(Part) | repairs

pub data Chapter { topic: Topic, steps: List<Step> = [], done_count: Int = 0 }

pub fn Chapter.is_done(self) -> Bool { @done_count == @steps.size }

fn topic_of(step: Step) -> Topic? {
  match step {
    :place_controller | :solder_controller => :controller
    :place_diodes(_) => :parts(:diode)
    :fit(part, _) => :parts(part)
    :try_stabilizer(_) => :parts(:stabilizer)
    :checkpoint(part) => :checkpoint(part)
    :remove(_, _) | :repair(_) => :repairs
    :finished => none
  }
}

pub fn chapters(done: [Step], to_come: [Step]) -> List<Chapter> {
  var found = List<Chapter>()
  for index, step in done + to_come {
    topic = topic_of(step) else continue
    if found.last()?.topic != topic or step is :checkpoint(_) { found.push(Chapter { topic }) }
    edit chapter = found[found.size - 1]
    chapter.steps.push(step)
    if index < done.size { chapter.done_count += 1 }
  }

  found
}

// The steps that fit the rest of one kind of part, for someone who has worked ahead of the page.
// Stabilizers are left out, since each has a test that mustn't be ticked off along with the rest.
pub fn rest_of_layer(to_come: [Step]) -> List<Step> {
  claim result.all(step => step is :place_diodes(_) | :fit(_, _))

  topic = topic_of(to_come.first() else return [])
  if topic is not some(:parts(:diode | :socket | :switch)) { return [] }
  leading(to_come, step => topic_of(step) == topic)
}

pub fn rest_of_row(to_come: [Step]) -> List<Step> {
  claim result.all(step => step is :fit(_, _))

  some(:fit(_, first)) = to_come.first() else return []
  leading(rest_of_layer(to_come), step => step.key()?.row == first.row)
}

fn leading(steps: [Step], belongs: fn(Step) -> Bool) -> List<Step> {
  steps[..(steps.find_where(step => not belongs(step)) else steps.size)]
}
