{% page "lunch.html" %}index.html{% endpage %}
{% for d in dishes %}
{% page "dish.html" dish=d %}dishes/{{ d.slug }}.html{% endpage %}
{% endfor %}
