import icons { Icon }
import ../../share/walk { Standing }

pub view StandingBadge(standing: Standing) {
  <span class="badge standing {tone(standing)}">
    <StandingIcon standing={standing}/>{standing.label}
  </span>
}

pub view StandingIcon(standing: Standing) {
  match standing {
    :open => <Icon name={icons.check}/>
    :detoured => <Icon name={icons.corner_up_right}/>
    :cut_short => <Icon name={icons.undo_2}/>
    :closed => <Icon name={icons.ban}/>
  }
}

pub table tone(standing: Standing) -> Literal {
  :open                   => "success"
  :detoured or :cut_short => "warning"
  :closed                 => "danger"
}
