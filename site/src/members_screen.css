/* A name and an address get all the room beside the avatar, and the controls go below if need be. */
li { align-items: center; gap: .5rem }
.identity { flex: 1 1 auto; max-width: calc(100% - 3rem) }
.controls { flex: none }
