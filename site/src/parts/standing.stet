// How a standing is shown, wherever it comes up.
import icons { Icon }
import ../rules/trace { Standing }

pub table label(standing: Standing) -> Str {
  :faulty      => "Faulty"
  :fixed       => "Fixed"
  :unchecked or :sizes_unknown or :source_unknown => "To check"
  :other_sizes => "Other sizes"
  :clear       => "Never had it"
}

// A square like those of a colorwork chart. Each has its own symbol, so color isn't all that tells.
pub view Mark(standing: Standing) {
  <span class="mark {standing.name}" aria-hidden="true">
    match standing {
      :faulty => <Icon name={icons.x}/>
      :fixed => <Icon name={icons.check}/>
      :unchecked | :sizes_unknown | :source_unknown => <Icon name={icons.circle_question_mark}/>
      :other_sizes => <Icon name={icons.minus}/>
      :clear => <Icon name={icons.dot}/>
    }
  </span>
}

pub view Labeled(standing: Standing) {
  <span class="standing"><Mark standing={standing}/>{label(standing)}</span>
}
