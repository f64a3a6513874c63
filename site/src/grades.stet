import ../../share/trail { Grade }

pub view GradeBadge(grade: Grade) {
  <span class="badge grade grade-{grade.name}">{grade.label}</span>
}

pub view GradeField(label: Str, ...select) {
  <div>
    <label>
      {label}
      <select ...>
        for grade in Grade.all key grade { <option value={grade.name}>{grade.label}</option> }
      </select>
    </label>
  </div>
}
