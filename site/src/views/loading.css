.loader { --gap: 0.6rem }
textarea { width: 100%; max-width: none; height: 4.5rem; field-sizing: fixed }
