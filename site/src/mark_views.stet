// How a mark is drawn. Each has a shape as well as a color.
import icons { Icon }
import ../../share/marks { Mark, Standing }

pub view MarkDot(mark: Mark, is_new: Bool = false, ...span) {
  <span class="dot mark-{mark.name}" class.new={is_new} ...>
    match mark {
      :warmer => <Icon name={icons.arrow_up}/>
      :unchanged => <Icon name={icons.equal}/>
      :cooler => <Icon name={icons.arrow_down}/>
      :won => <Icon name={icons.check}/>
      :lost => <Icon name={icons.x}/>
    }
  </span>
}

pub view MarkWord(mark: Mark) { <span class="word mark-{mark.name}">{mark.label}</span> }

pub view StandingBadge(standing: Standing) {
  <span class="badge standing-{standing.name}" class.success={standing is :won}>
    {standing.label}
  </span>
}
