# Draws a library from the number `seed`. It writes the C files and `hints`, which are right, and
# prints the flags to link with. The library aborts if a variable doesn't start as it should. If it
# has anything that README.md says a script can't place, the file `obstacles` says what.
# If there are several `processes`, each write is made by just some of them. With `objects`, it
# also has a file of C++. With `by_order`, it's for gold, and its alignments are in the source too.
# With `only` set to "right" or "wrong", some variables are aligned in the source, as the file
# `in_source` says, and most have a hint of that kind about all that they need. With `marks`, which
# is their visibility, it always aborts if a variable is on the wrong side of a mark of the linker's.
# With `locks`, each process may lock some memory, and the file `locked` lists those where it's data.
function below(n) {
  state = state * 48271 % 2147483647
  return state % n
}

function one_of(choices,    list, count) {
  count = split(choices, list, "|")
  return list[1 + below(count)]
}

function declare(text) { print text > "drawn.c" }
function run(statement) { body = body "  " statement "\n" }
function hint(text) { print text > "hints" }
function obstacle(what) { print what > "obstacles" }
function aligned(bytes) { return " __attribute__((aligned(" bytes ")))" }

# Some names are also words in a plan or in the names of sections, or aren't plain ASCII.
function new_name(    name) {
  name = below(8) ? "v" (++names) : one_of("ro|rel|local|written|café|cost$")
  return taken[name]++ ? new_name() : name
}

function array(qualifiers, name, size,    first) {
  first = below(2)
  declare(qualifiers "volatile char " name "[" size "] = {" first "};")
  run("if (" name "[0] != " first ") abort();")
  if (!uses_bounds) return

  if (first) run("if (" name " + " size " > _edata || _edata > __bss_start) abort();")
  else run("if (" name " < __bss_start || " name " + " size " > _end) abort();")
}

# Returns the start of a statement that only some processes run. Each has its number in $ROLE.
function in_some() {
  if (processes < 2) return ""
  return "if (" below(2 ^ processes) " >> (atoi(getenv(\"ROLE\")) - 1) & 1) "
}

function write(name, start, end) {
  run(in_some() "for (int i = " start "; i < " end "; i++) " name "[i]++;")
  hint("changes " name)
}

# By itself, a compiler aligns a counter to 4 bytes at most, and anything else to 32.
function hint_only(kind, name,    needed) {
  needed = kind == "counter" ? 4 : 32
  if (!below(3)) {
    needed = one_of("64|4096|4096|4096|8192|65536")
    declare("extern typeof(" name ") " name aligned(needed) ";")
    print name, needed > "in_source"
  }

  if (!below(8)) return
  hint("align " name " " (only == "wrong" ? one_of("1|4|16") : needed) " only")
  if (kind == "constants") obstacle("an aligned constant")
}

function variable(kind, name,    size, start, places, alignment) {
  if (kind == "counter") {
    array(one_of("|static "), name, 4)
    write(name, 0, 4)
    if (!below(8)) declare("extern char also_" name "[4] __attribute__((alias(\"" name "\")));")
  } else if (kind == "list") {
    array(one_of("|static "), name, 1 + below(20000))
  } else if (kind == "table") {
    size = 10000 + below(100000)
    array("", name, size)
    for (places = 1 + below(4); places > 0; places--) {
      start = below(size - 5000)
      write(name, start, start + 1 + below(5000))
    }
  } else {
    size = one_of("1|3|900")
    declare("const char *" (kind == "constants" ? "const " : "") name "[" size "] = {\"x\"};")
    run("if (*" name "[0] != 'x') abort();")
  }

  if (!below(12)) {
    alignment = 2 ^ (3 + below(14))
    hint("align " name " " alignment)
    if (by_order) declare("extern typeof(" name ") " name aligned(alignment) ";")
    if (kind == "constants") obstacle("an aligned constant")
  }

  if (only) hint_only(kind, name)
}

# Declares a counter or a list that has no input section of its own.
function hard_variable(kind, name,    size) {
  obstacle(kind)
  size = one_of("4|6000")
  if (kind == "same name") {
    array("static ", name, size)
    print "static char " name "[" one_of("4|6000") "] = {" below(2) "};" > "other.c"
    print "char *other_" name "(void) { return " name "; }" > "other.c"
  } else if (kind == "common") {
    declare("__attribute__((common)) volatile char " name "[" size "];")
  } else {
    declare("__attribute__((section(\"" kind "\"))) volatile char " name "[" size "] = {1};")
  }

  if (size == 4) write(name, 0, 4)
}

function declare_cxx(text) { print text > "objects.cc" }
function run_cxx(statement) { cxx_body = cxx_body "  " statement "\n" }

# A hint gives a C++ variable's name as the symbol table does.
function mangled(name) { return length(name) name }

# Declares one of the kinds of variable that C lacks, which may be a counter or a list.
function cxx_variable(kind, name,    size, first, alignment, array_of, declaration, symbol,
    is_written) {
  is_written = below(2)
  size = is_written ? 4 : 1 + below(20000)
  first = below(2)
  alignment = below(12) ? 0 : 2 ^ (3 + below(14))
  array_of = "volatile char " name "[" size "]" (alignment && by_order ? aligned(alignment) : "")
  declaration = array_of " = {" first "};"
  if (kind == "private") {
    declare_cxx("namespace { " declaration " }")
    symbol = "_ZN12_GLOBAL__N_1" mangled(name) "E"
  } else if (kind == "inline") {
    declare_cxx("namespace shop { inline " declaration " }")
    symbol = "_ZN4shop" mangled(name) "E"
    name = "shop::" name
  } else if (kind == "template") {
    declare_cxx("template <int> struct Of_" name " { static inline " declaration " };")
    symbol = "_ZN" mangled("Of_" name) "ILi7EE" mangled(name) "E"
    name = "Of_" name "<7>::" name
  } else if (kind == "constructed") {
    # Its constructor writes it in every process, and so does the loader, for its virtual table.
    declare_cxx("struct Of_" name " { virtual ~Of_" name "() {} " declaration)
    declare_cxx("  Of_" name "() { " name "[0] = " first " + !getenv(\"ROLE\"); } } " name ";")
    hint("changes " (symbol = name))
    name = name "." name
  } else {
    # It's made by the first call, and a guard variable records that.
    declare_cxx("inline volatile char *get_" name "() {")
    declare_cxx("  static " array_of " = {char(" first " + !getenv(\"ROLE\"))};")
    declare_cxx("  return " name ";\n}")
    symbol = "_ZZ" mangled("get_" name) "vE" mangled(name)
    hint("changes " symbol "\nchanges _ZGV" substr(symbol, 3))
    name = "get_" name "()"
  }

  run_cxx("if (" name "[0] != " first ") abort();")
  if (is_written) {
    run_cxx(in_some() name "[3] = 1;")
    hint("changes " symbol)
  }

  if (alignment) hint("align " symbol " " alignment)
}

function draw_objects(    count) {
  declare_cxx("#include <stdlib.h>")
  if (!below(8)) declare_cxx("#include <iostream>")
  for (count = 2 + below(20); count > 0; count--) {
    cxx_variable(one_of("private|inline|template|constructed|guarded"), "o" count)
  }

  # An exception is caught by way of pointers that the compiler adds to .data.
  if (below(2)) run_cxx("struct Closed {}; try { throw Closed(); } catch (Closed &) {}")
  declare_cxx("extern \"C\" void use_objects() {\n" cxx_body "}")
  declare("void use_objects(void);")
  run("use_objects();")
}

function draw_locks(    role, statement) {
  declare("#include <sys/mman.h>\nchar key[5000]" one_of("| = {1}") ";")
  printf "" > "locked"
  for (role = 1; role <= processes; role++) {
    if (below(3)) {
      statement = one_of("|mlock(malloc(64), 64)|mlock(padding, 1)")
    } else {
      statement = one_of("mlockall(MCL_CURRENT)|mlockall(MCL_CURRENT + MCL_ONFAULT)|mlock(key, 5000)")
      print role > "locked"
    }

    run("if (atoi(getenv(\"ROLE\")) == " role ") " statement ";")
  }
}

BEGIN {
  state = seed
  for (i = 0; i < 3; i++) below(2)  # Small seeds all start with small numbers.

  printf "" > "hints"
  printf "" > "obstacles"
  printf "" > "in_source"
  hard_kind = below(3) ? "" : one_of("same name|common|.data|its_own")
  declare("#include <stdlib.h>")
  visibility = "__attribute__((visibility(\"" (marks ? marks : "hidden") "\")))"
  declare(visibility " extern char _edata[], __bss_start[], _end[];")
  uses_bounds = !below(8) || marks  # as a garbage collector does, to find its roots
  for (count = 2 + below(40); count > 0; count--) {
    kind = one_of("counter|counter|counter|list|list|list|list|table|pointers|constants")
    if (hard_kind && !below(3)) hard_variable(hard_kind, new_name())
    else variable(kind, new_name())
  }

  # These move the start of the writable segment, and add to the sections that come before .data.
  declare("const char padding[" 1 + below(4096) "] = {1};")
  if (!below(4)) declare("__thread int per_thread[" 1 + below(300) "] = {1};")
  hardening = one_of("|-Wl,-z,now|-Wl,-z,norelro|-Wl,-z,now,-z,norelro")
  if (!below(4)) {
    declare("__attribute__((section(\".data.rel.ro\"))) char *const fixed = \"x\";")
    if (hardening ~ /norelro/) obstacle(".data.rel.ro")
  }

  if (objects) draw_objects()
  if (locks) draw_locks()
  declare("long browse(void) {\n" body "  return 0;\n}")
  packing = by_order ? "-Wl,--rosegment" : "-Wl,-z,noseparate-code"
  print hardening, one_of("|-O2|-fno-plt|-Wl,--gc-sections|" packing "|-Wl,-z,max-page-size=65536")
}
