.sections { --gap: .6rem; margin: 0; padding: 0; list-style: none }
