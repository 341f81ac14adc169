.draft-lines > li { display: grid; grid-template-columns: minmax(0, 1fr) auto; align-items: start }
.buttons { display: flex; margin-top: -0.25rem }
.alert { max-width: none }
.offers { --gap: 0.4rem }
.offers button { height: auto; white-space: normal; overflow-wrap: anywhere }
