.draft > li { display: grid; grid-template-columns: minmax(0, 1fr) auto; align-items: start }
.buttons { display: flex; margin-top: -0.25rem }
.alert { max-width: none }
