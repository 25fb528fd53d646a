// The fields for a challenge's name, description and dates.
import editing { Draft }
import ../../src/saved/challenge { Details }
import ./layout { Field }

pub view DetailsFields(edit details: Draft<Details>) {
  <Field label="Name" value={edit @details.title} required/>
  <div><label>"Description" <textarea value={edit @details.blurb}></textarea></label></div>
  <div class="field-pair">
    <Field label="First day" type="date" value={edit @details.first_day} required/>
    <Field label="Last day" type="date" value={edit @details.last_day} required/>
  </div>
}
