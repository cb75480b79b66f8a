/* The look's own padding would leave a card on a phone no room for four digits. */
.input { gap: 0.1rem; padding-inline: 0.35rem }
input { width: 100%; min-width: 0; padding-inline: 0; font-size: 1rem }
.input > span { margin-inline: 0; padding-inline: 0 }
