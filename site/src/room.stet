// A paragraph whose words change, above something that has to hold still.

// The bold words come first.
pub data Wording { bold: Text = "", plain: Text }

// This takes up the room of the longest wording, whichever is drawn in it.
pub view Room(wordings: [Wording], children: view(), ...p) {
  <p class="room" ...>
    <span>children()</span>
    for i, wording in wordings key i {
      <span class="spare" data-bold={wording.bold} data-plain={wording.plain}></span>
    }
  </p>
}
