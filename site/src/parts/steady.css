/* The longest words lie unseen in the same cell as those that show, and so set its height. */
p { display: grid }
span, p::after { grid-area: 1 / 1 }
p::after { content: attr(data-longest); visibility: hidden }
