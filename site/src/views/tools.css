.tools { display: grid; gap: 0.6rem }

.tray { display: grid; grid-template-columns: repeat(5, minmax(0, 1fr)); gap: 0.3rem; place-items: center }
.tray small { color: #9a3027; font-weight: 700; letter-spacing: 0.12em; text-transform: uppercase }
.tray button { width: 100%; max-width: 3.25rem; border-radius: 50% }
.tray svg { display: block; width: 100%; height: auto; border: 2px solid #a8843a; border-radius: 50%; background: #3a2d45 }
.tray button:hover svg { border-color: var(--bad) }
.tray .used { opacity: 0.35 }

.chosen { display: grid; gap: 0.4rem; padding-block: 0.6rem; border-block: 2px dashed #c9b27f }

.fields { display: grid; align-items: end; gap: 0.4rem; margin: 0 }
.fields > * { margin: 0 }
.which { grid-template-columns: minmax(0, 1fr) 7.2em }
.position { grid-template-columns: repeat(2, minmax(0, 1fr)) 7.2em }
.position label { display: flex; align-items: center; gap: 0.3rem }
.build { grid-template-columns: 7.2em minmax(0, 1fr) }
.label { grid-template-columns: minmax(0, 1fr) 7.2em }
.label label { gap: 0.1rem }

input, select, .fields button { width: 100%; min-width: 0; margin: 0; border: 1px solid #a8843a; background-color: #fffdf6 }
