// The whole build at a glance, with any repairs where they've been inserted.
import icons { Icon }
import widgets/shortcuts { KeyCaps }
import ./layouts { Layout }
import ./outline { Chapter, Topic }
import ./steps { Step }
import ./wording

pub view Plan(layout: Layout, done: List<Step>, to_come: List<Step>) {
  live chapters = outline.chapters(done, to_come)
  live current = @chapters.find_where(chapter => not chapter.is_done())
  live total = done.size + to_come.size

  <aside aria-label="Plan">
    <h2>{layout.title}</h2>
    <p class="tally">"{done.size} of {@total} steps done"</p>
    <progress aria-label="Progress" value={done.size} max={@total}></progress>
    <ol>
      for i, chapter in @chapters key i {
        <ChapterRow layout={layout} chapter={chapter} is_current={i == @current}/>
      }
    </ol>
    if to_come.first() is some(step) and step is not :checkpoint(_) {
      <p class="keys wide-only">
        <span><KeyCaps keys="n"/>" Done"</span>
        <span><KeyCaps keys="f"/>" Flip"</span>
        <span><KeyCaps keys="mod+z"/>" Undo"</span>
      </p>
    }
  </aside>
}

view ChapterRow(layout: Layout, chapter: Chapter, is_current: Bool) {
  <li
    class="chapter"
    class.done={chapter.is_done()}
    class.repairs={chapter.topic == :repairs}
    aria-current={if is_current { "step" } else { "false" }}
  >
    <span class="dot"><Icon name={icon_for(chapter.topic)}/></span>
    <p class="name">
      {wording.chapter_title(chapter.topic)}
      if chapter.topic is not :checkpoint(_) {
        " " <small>"{chapter.done_count}/{chapter.steps.size.with_noun("step", "steps")}"</small>
      }
    </p>
    if chapter.topic == :repairs and is_current {
      <ul>
        for i, step in chapter.steps key i {
          <li class.struck={i < chapter.done_count}>{wording.title(layout, step)}</li>
        }
      </ul>
    }
  </li>
}

fn icon_for(topic: Topic) -> icons.Drawing {
  match topic {
    :controller => icons.cpu
    :parts(:diode) => icons.step_forward
    :parts(:socket) => icons.plug
    :parts(:stabilizer) => icons.space
    :parts(:switch) => icons.square_plus
    :checkpoint(_) => icons.zap
    :repairs => icons.wrench
  }
}
