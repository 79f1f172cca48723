.room { display: grid; margin: 0 }
.room > span { grid-area: 1 / 1 }

/* The spare words are no part of the page's text, so they're never read out, found or copied. */
.spare { visibility: hidden }
.spare::before { content: attr(data-bold); font-weight: bold }
.spare::after { content: attr(data-plain) }
