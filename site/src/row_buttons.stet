import icons { Icon }

// The pencil and the bin at the end of a table's row.
pub view RowButtons(name: Str, on.edit, on.remove) {
  <span class="row-buttons">
    <button class="ghost icon small" aria-label="Edit {name}" on.click={on.edit()}>
      <Icon name={icons.pencil}/>
    </button>
    <button class="ghost icon small" aria-label="Remove {name}" on.click={await on.remove()}>
      <Icon name={icons.trash}/>
    </button>
  </span>
}
