// How each mark looks. It has an icon as well as a color, for those who can't tell colors apart.
import icons { Icon }
import ../../share/outlook { Outlook }
import ../../share/verdict { Mark, Verdict }
import ../../share/wording { verdict_text }

pub table tone(mark: Mark) -> Literal {
  :prevents_shortage => "success"
  :fits              => "primary"
  :causes_shortage   => "warning"
  :overflows         => "danger"
}

pub view MarkIcon(mark: Mark) {
  match mark {
    :prevents_shortage => <Icon name={icons.shield_check}/>
    :fits => <Icon name={icons.check}/>
    :causes_shortage => <Icon name={icons.droplet_off}/>
    :overflows => <Icon name={icons.triangle_alert}/>
  }
}

pub view MarkBadge(mark: Mark) {
  <span class="badge {tone(mark)}"><MarkIcon mark={mark}/>{mark.label}</span>
}

pub view VerdictLine(verdict: Verdict, outlook: Outlook) {
  <p class="verdict">
    <MarkBadge mark={verdict.mark()}/>
    <span class="reason muted">{verdict_text(verdict, outlook)}</span>
  </p>
}
