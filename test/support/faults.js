// This runs in the page before its own script. It notes each of Web Audio's constructors and methods
// that the page calls, and makes the one that's named in `faults.broken` throw.
{
  const faults = (window.faults = { called: new Set(), broken: null })

  const watch = (name, original) => {
    const through = (call) => (...args) => {
      faults.called.add(name)
      if (name == faults.broken) throw new DOMException("the audio failed", "NotSupportedError")
      return call(...args)
    }
    return new Proxy(original, { apply: through(Reflect.apply), construct: through(Reflect.construct) })
  }

  for (const name of Object.getOwnPropertyNames(window)) {
    const type = /^[A-Z]/.test(name) ? window[name] : null
    if (!type?.prototype || !(name.includes("Audio") || type.prototype instanceof AudioNode)) continue
    for (const [key, { value }] of Object.entries(Object.getOwnPropertyDescriptors(type.prototype))) {
      if (typeof value == "function" && key != "constructor") {
        type.prototype[key] = watch(`${name}.${key}`, value)
      }
    }
    window[name] = watch(name, type)
  }
}
