import icons { Icon }

// The pencil and the bin at the end of a table's row, after any other buttons.
pub view RowButtons(name: Str, on.edit, on.remove, children: view()) {
  <span class="row-buttons">
    children()
    <button class="ghost icon small" aria-label="Edit {name}" on.click={on.edit()}>
      <Icon name={icons.pencil}/>
    </button>
    <button class="ghost icon small" aria-label="Remove {name}" on.click={await on.remove()}>
      <Icon name={icons.trash}/>
    </button>
  </span>
}
