// Why a browser can't tell that a directive was trimmed.
part of compact

proof fn trimming_is_faithful(
  short: Lists,
  long: Lists,
  directive: Directive,
  resources: [Resource],
) {
  require short.has(directive), long.has(directive)
  require every other: Directive { other == directive or short.get(other) == long.get(other) }
  require every resource: Resource { governor(short, resource) == governor(long, resource) }
  require every resource: Resource {
    governor(long, resource) != directive or resources.has(resource)
  }

  require is_useful_part(short[directive], long[directive], resources)

  claim is_faithful(short, long)

  prove every resource: Resource { is_faithful_for(short, long, resource) } by {
    if governor(long, resource) == directive {
      prove resources.has(resource)
      prove every source: Source {
        works(source, short, resource) == works(source, long, resource)
      }

      prove if is_coherent(long[directive], resource) { is_coherent(short[directive], resource) }
    } else if governor(long, resource) is some(other) {
      prove short[other] == long[other]
    }
  }
}
