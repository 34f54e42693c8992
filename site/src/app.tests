import test_tabs { css, open_tab }

test "every animal is drawn" with test_tabs { expect open_tab("/").count(css(".animal")) == 14 }
