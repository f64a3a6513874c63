import editing { Draft }
import ../../share/trail { Grade }

pub view GradeBadge(grade: Grade) {
  <span class="badge grade grade-{grade.name}">{grade.label}</span>
}

pub view GradeField(label: Str, edit value: Draft<Grade>, on.change) {
  <div>
    <label>
      {label}
      <select value={edit @value} on.change={on.change()}>
        for grade in Grade.all key grade { <option value={grade.name}>{grade.label}</option> }
      </select>
    </label>
  </div>
}
