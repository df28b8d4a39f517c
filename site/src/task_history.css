.answer > div { display: grid; gap: 0.25rem }
