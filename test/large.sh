#!/bin/sh
# Runs the built program on long, wide and deep inputs. Work that grew with the square of any of
# these sizes would take far longer than the time that is allowed.
set -eu

run() { timeout 60 "$PROGRAM" "$@"; }

# Prints some text a number of times, with no line breaks.
repeat() { yes "$2" | head -n "$1" | tr -d '\n'; }

expect_equal() {
  [ "$1" = "$2" ] || { echo "expected '$2', but got '$1'"; exit 1; }
}

expect_refusal() {
  code=0
  run render site "$1" --data "$2" > out 2> err || code=$?
  expect_equal "$code" "$3"
  grep -qF -- "$4" err || { echo "expected '$4', but got: $(cat err)"; exit 1; }
}

mkdir site
{ printf '{"rows": ['; repeat 199999 '"a&b",'; printf '"last"]}'; } > rows.json

# A long page, whose every row goes through a component.
echo '<li><a href="/{{ to }}">{% slot %}{% endslot %}</a>' > site/row
echo '{% for row in rows %}{% component "row" to=row %}{{ row }}{% endcomponent %}{% endfor -%}' > site/long
run render site long --data rows.json > out
expect_equal "$(grep -cF '<li><a href="/a%26b">a&amp;b</a>' out)" 199999
run explain site long --data rows.json --at 200000:21 > out
expect_equal "$(tail -n 1 out)" '  via item 200000 of rows at long:1'

# One line, which is one link.
echo '<a href="{% for row in rows %}/{{ row }}{% endfor %}">' > site/wide
run explain site wide --data rows.json > out
expect_equal "$(grep -c 'part of a link' out)" 200000

# A link whose query has many values that would be refused in its path.
{ printf '{"rows": ['; repeat 399999 '".",'; printf '"."]}'; } > dots.json
echo '<a href="?{% for row in rows %}/{{ row }}{% endfor %}">' > site/dots
expect_equal "$(run render site dots --data dots.json | tr -d ./)" '<a href="?">'

# An address with 8 MB of spaces at each end, and a `%` that 200,000 line breaks keep from its value.
{ printf '{"x": "'; repeat 8000000 ' '; printf /a; repeat 8000000 ' '; printf '"}'; } > padded.json
echo '<a href="{{ x }}">' > site/padded
expect_equal "$(run render site padded --data padded.json)" '<a href="/a">'
echo '<a href="/%{% for row in rows %}&#10;{% endfor %}{{ 1 }}">' > site/percent
expect_refusal percent rows.json 1 '%25'

# One srcset with a picture for every row.
echo '<img srcset="{% for row in rows %}/{{ row }} {{ loop.index }}w, {% endfor %}">' > site/srcset
expect_equal "$(run render site srcset --data rows.json | grep -o '/a%26b [0-9]*w' | wc -l)" 199999

# One ping with an address for every row, and an empty one.
echo '<a ping="{% for row in rows %}{{ row }} {{ "" }} {% endfor %}">' > site/ping
expect_equal "$(run render site ping --data rows.json | grep -oF 'a&amp;b' | wc -l)" 199999

# A refresh with a value for every row in its delay, and again in its address.
each_row() { echo "{% for row in rows %}$1{% endfor %}"; }
echo "<meta http-equiv=refresh content='$(each_row '{{ 0 }}');url=$(each_row '/{{ row }}')'>" > site/refresh
expect_equal "$(run render site refresh --data rows.json | grep -oF '/a%26b' | wc -l)" 199999

# One JSON string with a value for every row, and one value of 8 MB that is all end tags.
script='<script type="application/json">'
echo "$script\"$(each_row '<{{ row }}')\"</script>" > site/json
expect_equal "$(run render site json --data rows.json | grep -oF '<a&b' | wc -l)" 199999
{ printf '{"x": "'; repeat 1000000 '</script'; printf '"}'; } > tags.json
echo "$script\"{{ x }}\"</script>" > site/json
expect_equal "$(run render site json --data tags.json | grep -oF '\u003c/script' | wc -l)" 1000000

# SVG whose elements are never closed, and many a <noscript> after it.
echo '<svg>{% for row in rows %}<g id="{{ row }}">{% endfor %}</svg>' > site/svg
echo '{% for row in rows %}<noscript><title>{{ row }}</title></noscript>{% endfor %}' >> site/svg
expect_equal "$(run render site svg --data rows.json | grep -oF 'a&amp;b' | wc -l)" 399998

# A long template, on one line.
repeat 200000 '{% if true %}{{ 1 }}{% endif %}' > site/tags
expect_equal "$(run render site tags | tr -d 1)" ''

# A long chain of layouts.
echo '{% block a %}.{% endblock %}' > site/layout0
for level in $(seq 1000); do
  echo "{% extends 'layout$((level - 1))' %}{% block a %}.{% parent %}{% endblock %}" > "site/layout$level"
done
expect_equal "$(run render site layout1000)" "$(repeat 1001 .)"

# The deepest data and the deepest expression, at the bottom of the deepest recursion.
{ printf '{"x": '; repeat 999 '['; repeat 999 ']'; printf '}'; } > deep.json
echo "{{ $(repeat 199 'not ')x == x }}{% component 'endless' x=x %}{% endcomponent %}" > site/endless
expect_refusal endless deep.json 1 'nested too deeply'

{ printf '{"x": '; repeat 100000 '['; repeat 100000 ']'; printf '}'; } > deeper.json
expect_refusal endless deeper.json 2 'deep'

# A site of 2,000 posts from 6 MB of data, with a folder for each, and then the same again.
body=$(repeat 500 'a & b ')
{ printf '{"posts": ['; for n in $(seq 1999); do echo "{\"slug\": \"p$n\", \"body\": \"$body\"},"; done
  echo '{"slug": "last", "body": "<"}]}'; } > posts.json
echo '<p>{{ post.body }}</p>' > site/post
echo '{% for p in posts %}{% page "post" post=p %}{{ p.slug }}/index.html{% endpage %}{% endfor %}' > site/blog
expect_equal "$(run build site blog --data posts.json --out www | grep -c '^wrote ')" 2000
expect_equal "$(run build site blog --data posts.json --out www | grep -c '^same ')" 2000
expect_equal "$(cat www/last/index.html)" '<p>&lt;</p>'

# The longest name that a page can have.
echo '{{ n }}' > site/number
echo "{% page 'number' n=1 %}$(repeat 255 a)/$(repeat 255 b){% endpage %}" > site/longest
run build site longest --out www > out
expect_equal "$(cat www/a*/b*)" 1

# A plan with a page for every row, and one page with a folder for every row.
each_row '{% page "number" n=loop.index %}n/{{ loop.index }}{% endpage %}' > site/many
echo "{% page 'number' %}$(each_row '{{ row }}/')end{% endpage %}" >> site/many
expect_equal "$(run render site many --data rows.json --page n/200000)" 200000
