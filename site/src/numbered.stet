// A player's name with their seat's number, which tells them apart even if the name is cut short.

// The children are the one element that holds the name.
pub view Numbered(number: Int, children: view()) {
  <div class="numbered">
    <small class="seat-number">"{number}"</small>
    children()
  </div>
}
