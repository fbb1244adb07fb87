{"squares":[{"x":42,"y":43,"holds":{"street":{"is_main":false,"is_lit":true,"has_signal":false,"has_crossing":false}}},{"x":45,"y":43,"holds":{"street":{"is_main":false,"is_lit":false,"has_signal":false,"has_crossing":false}}},{"x":48,"y":43,"holds":{"street":{"is_main":false,"is_lit":true,"has_signal":false,"has_crossing":false}}},{"x":49,"y":43,"holds":{"school":"west"}},{"x":57,"y":43,"holds":{"street":{"is_main":false,"is_lit":false,"has_signal":false,"has_crossing":false}}},{"x":42,"y":44,"holds":{"street":{"is_main":false,"is_lit":true,"has_signal":false,"has_crossing":false}}},{"x":45,"y":44,"holds":{"street":{"is_main":false,"is_lit":false,"has_signal":false,"has_crossing":false}}},{"x":47,"y":44,"holds":{"shop":{"kind":"bakery","name":""}}},{"x":48,"y":44,"holds":{"street":{"is_main":false,"is_lit":true,"has_signal":false,"has_crossing":false}}},{"x":57,"y":44,"holds":{"street":{"is_main":false,"is_lit":false,"has_signal":false,"has_crossing":false}}},{"x":40,"y":45,"holds":{"street":{"is_main":false,"is_lit":true,"has_signal":false,"has_crossing":false}}},{"x":41,"y":45,"holds":{"street":{"is_main":false,"is_lit":true,"has_signal":false,"has_crossing":false}}},{"x":42,"y":45,"holds":{"street":{"is_main":false,"is_lit":true,"has_signal":false,"has_crossing":false}}},{"x":43,"y":45,"holds":{"street":{"is_main":false,"is_lit":true,"has_signal":false,"has_crossing":false}}},{"x":44,"y":45,"holds":{"street":{"is_main":false,"is_lit":true,"has_signal":false,"has_crossing":false}}},{"x":45,"y":45,"holds":{"street":{"is_main":false,"is_lit":true,"has_signal":false,"has_crossing":false}}},{"x":46,"y":45,"holds":{"street":{"is_main":false,"is_lit":true,"has_signal":false,"has_crossing":false}}},{"x":47,"y":45,"holds":{"street":{"is_main":false,"is_lit":true,"has_signal":false,"has_crossing":false}}},{"x":48,"y":45,"holds":{"street":{"is_main":false,"is_lit":true,"has_signal":false,"has_crossing":false}}},{"x":49,"y":45,"holds":{"street":{"is_main":false,"is_lit":true,"has_signal":false,"has_crossing":false}}},{"x":50,"y":45,"holds":{"street":{"is_main":false,"is_lit":true,"has_signal":false,"has_crossing":false}}},{"x":51,"y":45,"holds":{"street":{"is_main":false,"is_lit":true,"has_signal":false,"has_crossing":false}}},{"x":52,"y":45,"holds":{"street":{"is_main":false,"is_lit":true,"has_signal":false,"has_crossing":false}}},{"x":53,"y":45,"holds":{"street":{"is_main":false,"is_lit":true,"has_signal":false,"has_crossing":false}}},{"x":54,"y":45,"holds":{"street":{"is_main":false,"is_lit":true,"has_signal":false,"has_crossing":false}}},{"x":55,"y":45,"holds":{"street":{"is_main":false,"is_lit":true,"has_signal":false,"has_crossing":false}}},{"x":56,"y":45,"holds":{"street":{"is_main":false,"is_lit":true,"has_signal":false,"has_crossing":false}}},{"x":57,"y":45,"holds":{"street":{"is_main":false,"is_lit":true,"has_signal":true,"has_crossing":false}}},{"x":58,"y":45,"holds":{"street":{"is_main":false,"is_lit":true,"has_signal":false,"has_crossing":false}}},{"x":59,"y":45,"holds":{"street":{"is_main":false,"is_lit":true,"has_signal":false,"has_crossing":false}}},{"x":60,"y":45,"holds":{"street":{"is_main":false,"is_lit":true,"has_signal":false,"has_crossing":false}}},{"x":42,"y":46,"holds":{"street":{"is_main":false,"is_lit":true,"has_signal":false,"has_crossing":false}}},{"x":43,"y":46,"holds":{"shop":{"kind":"florist","name":""}}},{"x":48,"y":46,"holds":{"street":{"is_main":false,"is_lit":false,"has_signal":false,"has_crossing":false}}},{"x":53,"y":46,"holds":{"street":{"is_main":false,"is_lit":false,"has_signal":false,"has_crossing":false}}},{"x":57,"y":46,"holds":{"street":{"is_main":false,"is_lit":false,"has_signal":false,"has_crossing":false}}},{"x":42,"y":47,"holds":{"street":{"is_main":false,"is_lit":true,"has_signal":false,"has_crossing":false}}},{"x":48,"y":47,"holds":{"street":{"is_main":false,"is_lit":false,"has_signal":false,"has_crossing":false}}},{"x":51,"y":47,"holds":{"shop":{"kind":"ramen_shop","name":""}}},{"x":53,"y":47,"holds":{"street":{"is_main":false,"is_lit":false,"has_signal":false,"has_crossing":false}}},{"x":57,"y":47,"holds":{"street":{"is_main":false,"is_lit":false,"has_signal":false,"has_crossing":false}}},{"x":42,"y":48,"holds":{"street":{"is_main":false,"is_lit":true,"has_signal":false,"has_crossing":false}}},{"x":45,"y":48,"holds":{"shop":{"kind":"cafe","name":""}}},{"x":48,"y":48,"holds":{"street":{"is_main":false,"is_lit":false,"has_signal":false,"has_crossing":false}}},{"x":49,"y":48,"holds":{"street":{"is_main":false,"is_lit":false,"has_signal":false,"has_crossing":false}}},{"x":50,"y":48,"holds":{"street":{"is_main":false,"is_lit":false,"has_signal":false,"has_crossing":false}}},{"x":51,"y":48,"holds":{"street":{"is_main":false,"is_lit":false,"has_signal":false,"has_crossing":false}}},{"x":52,"y":48,"holds":{"street":{"is_main":false,"is_lit":false,"has_signal":false,"has_crossing":false}}},{"x":53,"y":48,"holds":{"street":{"is_main":false,"is_lit":false,"has_signal":false,"has_crossing":false}}},{"x":57,"y":48,"holds":{"street":{"is_main":false,"is_lit":false,"has_signal":false,"has_crossing":false}}},{"x":41,"y":49,"holds":{"shop":{"kind":"post_office","name":""}}},{"x":42,"y":49,"holds":{"street":{"is_main":false,"is_lit":true,"has_signal":false,"has_crossing":false}}},{"x":48,"y":49,"holds":{"street":{"is_main":false,"is_lit":false,"has_signal":false,"has_crossing":false}}},{"x":56,"y":49,"holds":{"shop":{"kind":"bank","name":""}}},{"x":57,"y":49,"holds":{"street":{"is_main":false,"is_lit":false,"has_signal":false,"has_crossing":false}}},{"x":40,"y":50,"holds":{"street":{"is_main":true,"is_lit":true,"has_signal":false,"has_crossing":false}}},{"x":41,"y":50,"holds":{"street":{"is_main":true,"is_lit":true,"has_signal":false,"has_crossing":false}}},{"x":42,"y":50,"holds":{"street":{"is_main":true,"is_lit":true,"has_signal":true,"has_crossing":true}}},{"x":43,"y":50,"holds":{"street":{"is_main":true,"is_lit":true,"has_signal":false,"has_crossing":false}}},{"x":44,"y":50,"holds":{"street":{"is_main":true,"is_lit":true,"has_signal":false,"has_crossing":false}}},{"x":45,"y":50,"holds":{"street":{"is_main":true,"is_lit":true,"has_signal":false,"has_crossing":false}}},{"x":46,"y":50,"holds":{"street":{"is_main":true,"is_lit":true,"has_signal":false,"has_crossing":false}}},{"x":47,"y":50,"holds":{"street":{"is_main":true,"is_lit":true,"has_signal":false,"has_crossing":false}}},{"x":48,"y":50,"holds":{"street":{"is_main":true,"is_lit":true,"has_signal":false,"has_crossing":true}}},{"x":49,"y":50,"holds":{"street":{"is_main":true,"is_lit":true,"has_signal":false,"has_crossing":false}}},{"x":50,"y":50,"holds":{"street":{"is_main":true,"is_lit":true,"has_signal":false,"has_crossing":false}}},{"x":51,"y":50,"holds":{"street":{"is_main":true,"is_lit":true,"has_signal":false,"has_crossing":false}}},{"x":52,"y":50,"holds":{"street":{"is_main":true,"is_lit":true,"has_signal":false,"has_crossing":false}}},{"x":53,"y":50,"holds":{"street":{"is_main":true,"is_lit":true,"has_signal":false,"has_crossing":false}}},{"x":54,"y":50,"holds":{"street":{"is_main":true,"is_lit":true,"has_signal":false,"has_crossing":false}}},{"x":55,"y":50,"holds":{"street":{"is_main":true,"is_lit":true,"has_signal":false,"has_crossing":false}}},{"x":56,"y":50,"holds":{"street":{"is_main":true,"is_lit":true,"has_signal":false,"has_crossing":false}}},{"x":57,"y":50,"holds":{"street":{"is_main":true,"is_lit":true,"has_signal":true,"has_crossing":false}}},{"x":58,"y":50,"holds":{"street":{"is_main":true,"is_lit":true,"has_signal":false,"has_crossing":false}}},{"x":59,"y":50,"holds":{"street":{"is_main":true,"is_lit":true,"has_signal":false,"has_crossing":false}}},{"x":60,"y":50,"holds":{"street":{"is_main":true,"is_lit":true,"has_signal":false,"has_crossing":false}}},{"x":42,"y":51,"holds":{"street":{"is_main":false,"is_lit":true,"has_signal":false,"has_crossing":false}}},{"x":48,"y":51,"holds":{"street":{"is_main":false,"is_lit":true,"has_signal":false,"has_crossing":false}}},{"x":49,"y":51,"holds":{"shop":{"kind":"police_box","name":""}}},{"x":53,"y":51,"holds":{"street":{"is_main":false,"is_lit":false,"has_signal":false,"has_crossing":false}}},{"x":57,"y":51,"holds":{"street":{"is_main":false,"is_lit":true,"has_signal":false,"has_crossing":false}}},{"x":42,"y":52,"holds":{"street":{"is_main":false,"is_lit":true,"has_signal":false,"has_crossing":false}}},{"x":48,"y":52,"holds":{"street":{"is_main":false,"is_lit":true,"has_signal":false,"has_crossing":false}}},{"x":53,"y":52,"holds":{"street":{"is_main":false,"is_lit":false,"has_signal":false,"has_crossing":false}}},{"x":57,"y":52,"holds":{"street":{"is_main":false,"is_lit":true,"has_signal":false,"has_crossing":false}}},{"x":42,"y":53,"holds":{"street":{"is_main":false,"is_lit":true,"has_signal":false,"has_crossing":false}}},{"x":43,"y":53,"holds":{"shop":{"kind":"convenience_store","name":"Lawson"}}},{"x":48,"y":53,"holds":{"street":{"is_main":false,"is_lit":true,"has_signal":false,"has_crossing":false}}},{"x":49,"y":53,"holds":{"shop":{"kind":"convenience_store","name":"FamilyMart"}}},{"x":53,"y":53,"holds":{"street":{"is_main":false,"is_lit":false,"has_signal":false,"has_crossing":false}}},{"x":57,"y":53,"holds":{"street":{"is_main":false,"is_lit":true,"has_signal":false,"has_crossing":false}}},{"x":40,"y":54,"holds":{"street":{"is_main":false,"is_lit":true,"has_signal":false,"has_crossing":false}}},{"x":41,"y":54,"holds":{"street":{"is_main":false,"is_lit":true,"has_signal":false,"has_crossing":false}}},{"x":42,"y":54,"holds":{"street":{"is_main":false,"is_lit":true,"has_signal":false,"has_crossing":false}}},{"x":43,"y":54,"holds":{"street":{"is_main":false,"is_lit":true,"has_signal":false,"has_crossing":false}}},{"x":44,"y":54,"holds":{"street":{"is_main":false,"is_lit":true,"has_signal":false,"has_crossing":false}}},{"x":45,"y":54,"holds":{"street":{"is_main":false,"is_lit":true,"has_signal":false,"has_crossing":false}}},{"x":46,"y":54,"holds":{"street":{"is_main":false,"is_lit":true,"has_signal":false,"has_crossing":false}}},{"x":47,"y":54,"holds":{"street":{"is_main":false,"is_lit":true,"has_signal":false,"has_crossing":false}}},{"x":48,"y":54,"holds":{"street":{"is_main":false,"is_lit":true,"has_signal":false,"has_crossing":false}}},{"x":49,"y":54,"holds":{"street":{"is_main":false,"is_lit":true,"has_signal":false,"has_crossing":false}}},{"x":50,"y":54,"holds":{"street":{"is_main":false,"is_lit":true,"has_signal":false,"has_crossing":false}}},{"x":51,"y":54,"holds":{"street":{"is_main":false,"is_lit":true,"has_signal":false,"has_crossing":false}}},{"x":52,"y":54,"holds":{"street":{"is_main":false,"is_lit":true,"has_signal":false,"has_crossing":false}}},{"x":53,"y":54,"holds":{"street":{"is_main":false,"is_lit":true,"has_signal":false,"has_crossing":false}}},{"x":54,"y":54,"holds":{"street":{"is_main":false,"is_lit":true,"has_signal":false,"has_crossing":false}}},{"x":55,"y":54,"holds":{"street":{"is_main":false,"is_lit":true,"has_signal":false,"has_crossing":false}}},{"x":56,"y":54,"holds":{"street":{"is_main":false,"is_lit":true,"has_signal":false,"has_crossing":false}}},{"x":57,"y":54,"holds":{"street":{"is_main":false,"is_lit":true,"has_signal":false,"has_crossing":false}}},{"x":58,"y":54,"holds":{"street":{"is_main":false,"is_lit":true,"has_signal":false,"has_crossing":false}}},{"x":59,"y":54,"holds":{"street":{"is_main":false,"is_lit":true,"has_signal":false,"has_crossing":false}}},{"x":60,"y":54,"holds":{"street":{"is_main":false,"is_lit":true,"has_signal":false,"has_crossing":false}}},{"x":44,"y":55,"holds":"station"},{"x":45,"y":55,"holds":{"exit":{"number":1,"name":"","faces":"north"}}},{"x":46,"y":55,"holds":"station"},{"x":47,"y":55,"holds":"station"},{"x":48,"y":55,"holds":"station"},{"x":49,"y":55,"holds":"station"},{"x":50,"y":55,"holds":"station"},{"x":51,"y":55,"holds":"station"},{"x":52,"y":55,"holds":"station"},{"x":53,"y":55,"holds":"station"},{"x":54,"y":55,"holds":"station"},{"x":55,"y":55,"holds":{"exit":{"number":2,"name":"East Exit","faces":"north"}}},{"x":44,"y":56,"holds":"station"},{"x":45,"y":56,"holds":"station"},{"x":46,"y":56,"holds":"station"},{"x":47,"y":56,"holds":"station"},{"x":48,"y":56,"holds":"station"},{"x":49,"y":56,"holds":"station"},{"x":50,"y":56,"holds":"station"},{"x":51,"y":56,"holds":"station"},{"x":52,"y":56,"holds":"station"},{"x":53,"y":56,"holds":"station"},{"x":54,"y":56,"holds":"station"},{"x":55,"y":56,"holds":"station"}]}
