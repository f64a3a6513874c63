import router

// For a form that keeps a draft, which would otherwise be back when the form next opens.
pub view CancelButton(back_to: Href) {
  <button
    type="button"
    on.click={
      form.reset()
      router.push(back_to)
    }
  >
    "Cancel"
  </button>
}
