{% extends "base.html" %}

{% block title %}Menu | {% parent %}{% endblock %}

{% block content %}
<h1>{% block heading %}Menu{% endblock %}</h1>
{% block dishes %}
{% endblock %}
{% endblock %}
