{"level":"moor","number":5,"album":[{"parents":{"mother":{"name":"Rosa","sex":"doe","clues":{"spots":{"shows":"spotted"},"horns":{"shows":"horned"},"fleece":{"both":["curly","straight"]},"coat":{"both":["ink","rust"]},"ears":"unseen"}},"father":{"name":"Tam","sex":"buck","clues":{"spots":{"both":["spotted","spotted"]},"horns":{"shows":"hornless"},"fleece":{"both":["curly","curly"]},"coat":{"shows":"rust"},"ears":"unseen"}}},"litter":[{"name":"Alder","sex":"buck","clues":{"spots":{"shows":"spotted"},"horns":{"shows":"hornless"},"fleece":{"both":["curly","straight"]},"coat":{"shows":"ink"},"ears":"unseen"}},{"name":"Ada","sex":"doe","clues":{"spots":{"shows":"spotted"},"horns":{"shows":"horned"},"fleece":{"both":["curly","straight"]},"coat":{"shows":"ink"},"ears":"unseen"}},{"name":"Fern","sex":"doe","clues":{"spots":{"shows":"spotted"},"horns":{"shows":"hornless"},"fleece":{"both":["curly","curly"]},"coat":{"shows":"rust"},"ears":"unseen"}},{"name":"Perry","sex":"buck","clues":{"spots":{"shows":"spotted"},"horns":{"shows":"hornless"},"fleece":{"both":["curly","straight"]},"coat":{"shows":"ink"},"ears":"unseen"}}],"line":"doe"},{"litter":[{"name":"Kip","sex":"buck","clues":{"spots":{"shows":"spotted"},"horns":{"shows":"hornless"},"fleece":{"both":["curly","straight"]},"coat":{"shows":"ink"},"ears":"unseen"}},{"name":"Opal","sex":"doe","clues":{"spots":{"shows":"spotted"},"horns":{"shows":"horned"},"fleece":{"both":["straight","straight"]},"coat":{"shows":"rust"},"ears":"unseen"}}],"line":"buck"},{"litter":[],"line":"doe"},{"parents":{"mother":{"name":"Thea","sex":"doe","clues":{"spots":{"both":["plain","plain"]},"horns":{"both":["hornless","horned"]},"fleece":{"both":["straight","straight"]},"coat":{"both":["honey","honey"]},"ears":"unseen"}},"father":{"name":"Bram","sex":"buck","clues":{"spots":{"both":["plain","plain"]},"horns":{"both":["horned","horned"]},"fleece":{"both":["curly","curly"]},"coat":{"both":["rust","snow"]},"ears":"unseen"}}},"litter":[],"line":"buck"}],"visits":[{"fair":{"does":[{"name":"Dot","sex":"doe","clues":{"spots":{"shows":"plain"},"horns":{"both":["hornless","horned"]},"fleece":{"both":["curly","straight"]},"coat":{"shows":"rust"},"ears":"unseen"}},{"name":"Nettle","sex":"doe","clues":{"spots":{"shows":"spotted"},"horns":{"both":["hornless","horned"]},"fleece":{"both":["straight","straight"]},"coat":{"shows":"ink"},"ears":"unseen"}},{"name":"Pearl","sex":"doe","clues":{"spots":{"shows":"spotted"},"horns":{"shows":"hornless"},"fleece":{"both":["curly","straight"]},"coat":{"both":["rust","snow"]},"ears":"unseen"}},{"name":"Rosa","sex":"doe","clues":{"spots":{"shows":"spotted"},"horns":{"shows":"horned"},"fleece":{"both":["curly","straight"]},"coat":{"both":["ink","rust"]},"ears":"unseen"}}],"bucks":[{"name":"Cob","sex":"buck","clues":{"spots":{"shows":"spotted"},"horns":{"shows":"horned"},"fleece":{"both":["curly","curly"]},"coat":{"both":["rust","honey"]},"ears":"unseen"}},{"name":"Jory","sex":"buck","clues":{"spots":{"shows":"plain"},"horns":{"shows":"horned"},"fleece":{"both":["curly","curly"]},"coat":{"shows":"snow"},"ears":"unseen"}},{"name":"Otto","sex":"buck","clues":{"spots":{"both":["spotted","spotted"]},"horns":{"shows":"horned"},"fleece":{"both":["curly","straight"]},"coat":{"shows":"rust"},"ears":"unseen"}},{"name":"Tam","sex":"buck","clues":{"spots":{"both":["spotted","spotted"]},"horns":{"shows":"hornless"},"fleece":{"both":["curly","curly"]},"coat":{"shows":"rust"},"ears":"unseen"}}]},"refused":[],"chores":["coat","spots"]},{"fair":{"does":[{"name":"Clover","sex":"doe","clues":{"spots":{"shows":"plain"},"horns":{"both":["hornless","horned"]},"fleece":{"both":["straight","straight"]},"coat":{"shows":"ink"},"ears":"unseen"}},{"name":"Iris","sex":"doe","clues":{"spots":{"shows":"plain"},"horns":{"shows":"hornless"},"fleece":{"both":["straight","straight"]},"coat":{"both":["ink","honey"]},"ears":"unseen"}},{"name":"Mabel","sex":"doe","clues":{"spots":{"shows":"spotted"},"horns":{"shows":"horned"},"fleece":{"both":["straight","straight"]},"coat":{"both":["rust","snow"]},"ears":"unseen"}},{"name":"Maud","sex":"doe","clues":{"spots":{"shows":"spotted"},"horns":{"shows":"hornless"},"fleece":{"both":["straight","straight"]},"coat":{"both":["ink","snow"]},"ears":"unseen"}}],"bucks":[{"name":"Dill","sex":"buck","clues":{"spots":{"both":["spotted","spotted"]},"horns":{"shows":"hornless"},"fleece":{"both":["curly","straight"]},"coat":{"shows":"rust"},"ears":"unseen"}},{"name":"Gus","sex":"buck","clues":{"spots":{"shows":"plain"},"horns":{"shows":"hornless"},"fleece":{"both":["curly","straight"]},"coat":{"both":["rust","snow"]},"ears":"unseen"}},{"name":"Noll","sex":"buck","clues":{"spots":{"shows":"plain"},"horns":{"both":["hornless","horned"]},"fleece":{"both":["curly","curly"]},"coat":{"shows":"rust"},"ears":"unseen"}},{"name":"Zeb","sex":"buck","clues":{"spots":{"shows":"spotted"},"horns":{"both":["hornless","horned"]},"fleece":{"both":["curly","straight"]},"coat":{"shows":"honey"},"ears":"unseen"}}]},"refused":[],"chores":[]}],"stage":"choosing","pedigree":{"spots":[{"mother":{"from_mother":"spotted","from_father":"plain"},"father":{"from_mother":"spotted","from_father":"spotted"}},{"mother":{"from_mother":"spotted","from_father":"plain"},"father":{"from_mother":"plain","from_father":"plain"}},{"mother":{"from_mother":"plain","from_father":"plain"},"father":{"from_mother":"plain","from_father":"plain"}},{"mother":{"from_mother":"plain","from_father":"plain"},"father":{"from_mother":"plain","from_father":"plain"}}],"horns":[{"mother":{"from_mother":"horned","from_father":"horned"},"father":{"from_mother":"horned","from_father":"hornless"}},{"mother":{"from_mother":"hornless","from_father":"horned"},"father":{"from_mother":"horned","from_father":"hornless"}},{"mother":{"from_mother":"horned","from_father":"horned"},"father":{"from_mother":"hornless","from_father":"hornless"}},{"mother":{"from_mother":"hornless","from_father":"horned"},"father":{"from_mother":"horned","from_father":"horned"}}],"fleece":[{"mother":{"from_mother":"straight","from_father":"curly"},"father":{"from_mother":"curly","from_father":"curly"}},{"mother":{"from_mother":"straight","from_father":"straight"},"father":{"from_mother":"straight","from_father":"curly"}},{"mother":{"from_mother":"straight","from_father":"curly"},"father":{"from_mother":"curly","from_father":"curly"}},{"mother":{"from_mother":"straight","from_father":"straight"},"father":{"from_mother":"curly","from_father":"curly"}}],"coat":[{"mother":{"from_mother":"ink","from_father":"rust"},"father":{"from_mother":"rust","from_father":"snow"}},{"mother":{"from_mother":"snow","from_father":"ink"},"father":{"from_mother":"snow","from_father":"rust"}},{"mother":{"from_mother":"honey","from_father":"snow"},"father":{"from_mother":"rust","from_father":"rust"}},{"mother":{"from_mother":"honey","from_father":"honey"},"father":{"from_mother":"snow","from_father":"rust"}}],"ears":[{"mother":{"from_mother":"lop","from_father":"lop"},"father":{"from_mother":"perky","from_father":"y"}},{"mother":{"from_mother":"perky","from_father":"lop"},"father":{"from_mother":"lop","from_father":"y"}},{"mother":{"from_mother":"lop","from_father":"lop"},"father":{"from_mother":"lop","from_father":"y"}},{"mother":{"from_mother":"lop","from_father":"lop"},"father":{"from_mother":"lop","from_father":"y"}}]}}
