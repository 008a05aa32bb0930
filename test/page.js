// These run in the page, for player.py and the scripts.

window.find = selector => document.querySelector(selector)
window.texts = selector => [...document.querySelectorAll(selector)].map(it => it.textContent)
window.button = label => [...document.querySelectorAll('button')]
  .find(it => (it.ariaLabel ?? it.textContent) == label)
window.isOpen = number => find('.eyebrow')?.textContent == `Window ${number}`
window.links = () => parseInt(find('.gauge b').textContent)

// These steps don't wait, so a tab hears nothing from another during one.
window.press = label => button(label).click()

window.enter = (field, value) => {
  field.value = value
  for (const type of ['input', 'change']) field.dispatchEvent(new Event(type, { bubbles: true }))
}

window.point = (type, [x, y]) => {
  const at = new DOMPoint(x, y).matrixTransform(find('#wall').getScreenCTM())
  const init = { bubbles: true, pointerId: 1, isPrimary: true, clientX: at.x, clientY: at.y }
  find('#wall').dispatchEvent(new PointerEvent(type, init))
}

window.drag = places => {
  point('pointerdown', places[0])
  for (const place of places.slice(1)) point('pointermove', place)
  point('pointerup', places.at(-1))
}

window.wind = () => {
  const [x, y] = find('[data-sprocket="0"]').getAttribute('transform').match(/\d+/g).map(Number)
  drag([...Array(9).keys()].map(i => [x + 30 * Math.cos(i), y + 30 * Math.sin(i)]))
}

// Returns the time at which the move was asked for.
window.moveChosen = (...place) => {
  document.querySelectorAll('.position input').forEach((field, i) => enter(field, place[i]))
  const start = performance.now()
  find('.position').requestSubmit()
  return start
}

// Waits until `look` finds something and the page has been laid out, and returns the time.
window.shown = async look => {
  while (!look()) await new Promise(resume => setTimeout(resume))
  document.body.getBoundingClientRect()
  return performance.now()
}

// Returns how long the window took to open.
window.goTo = async number => {
  press('Windows')
  await shown(() => find('dialog input'))
  enter(find('dialog input'), number)
  const start = performance.now()
  find('dialog form').requestSubmit()
  return await shown(() => isOpen(number) && !find('dialog')) - start
}

// Every text and every record that the browser has for this site, by its key.
window.allSaved = async () => {
  const answer = request => new Promise((resolve, reject) => {
    request.onsuccess = () => resolve(request.result)
    request.onerror = () => reject(request.error)
  })
  const saved = { ...localStorage }
  for (const { name } of await indexedDB.databases()) {
    const database = await answer(indexedDB.open(name))
    for (const table of database.objectStoreNames) {
      const store = database.transaction(table).objectStore(table)
      const [keys, values] = await Promise.all([store.getAllKeys(), store.getAll()].map(answer))
      keys.forEach((key, i) => { saved[`${name} ${table} ${key}`] = values[i] })
    }
    database.close()
  }
  return saved
}
