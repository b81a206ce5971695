import ../state/opened

// A seafarer's name, which opens their file.
pub view FileLink(id: Int, name: Str) {
  <button
    id={opened.name_id(id)}
    type="button"
    class="link"
    aria-haspopup="dialog"
    on.click={opened.open(id)}
  >
    {name}
  </button>
}
