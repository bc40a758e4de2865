/* A name can be 100 characters long. The button cuts it short, and the list wraps it. */
.posted-by { max-width: min(100%, 20rem) }
.chosen { overflow: hidden; text-overflow: ellipsis }
.offer { max-width: min(20rem, 80vw); padding-block: .25rem; white-space: normal }
