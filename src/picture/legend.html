<g font-size="14">
<use class="unmirrored" href="#ant" x="18"/><text x="42" y="5">leaf on its left</text>
<use class="mirrored" href="#ant" x="180" transform="scale(1 -1)"/><text x="204" y="5">mirrored: leaf on its right</text>
<use class="ghost" href="#ant" x="410"/><text x="434" y="5">how it started</text>
<path class="seam" stroke="#2a9d6f" d="M560 0h37"/><text x="606" y="5">plain seam</text>
<path class="seam twisted" stroke="#2a9d6f" d="M712 0h37"/><text x="758" y="5">twisted seam</text>
<rect class="back free" x="878" y="-11" width="22" height="22"/><text x="909" y="5">sheet and ant seen from behind</text>
</g>
