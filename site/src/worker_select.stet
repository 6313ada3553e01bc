import ../../src/people { Person }

// A form's `worker_id`. People who share a name are told apart by their addresses.
pub view WorkerSelect(people: List<Person>) {
  <select name="worker_id" required>
    <option value="">"Choose someone"</option>
    for person in people {
      <option value={person.id}>
        {if person.has_namesake { "{person.name} ({person.email})" } else { person.name }}
      </option>
    }
  </select>
}
