.answer > div { display: grid; gap: 0.25rem }
.answer p { margin: 0 }
