import ../state/open_file

// A seafarer's name, which opens their file. `berth_id` is for a name in that berth's row.
pub view FileLink(id: Int, name: Str, berth_id: Int? = none) {
  <button
    id={open_file.name_id(id, berth_id: berth_id)}
    type="button"
    class="link"
    aria-haspopup="dialog"
    on.click={open_file.open(id, berth_id)}
  >
    {name}
  </button>
}
