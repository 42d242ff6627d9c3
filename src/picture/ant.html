<g id="tripod" fill="none" stroke="currentColor" stroke-width=".9" stroke-linecap="round" stroke-linejoin="round">
<path d="M1.5 0L3.5 -5L6.5 -7.5M0 0L0 5L-1 9M-1.5 0L-4 -5.5L-8.5 -8.5"/>
</g>
<g id="body" fill="currentColor">
<path d="M8 -1.5Q9.5 -4 11 -5M8 1.5Q9 4 11.5 3.6" fill="none" stroke="currentColor" stroke-width=".8" stroke-linecap="round"/>
<path d="M11 -4.5C5.5 -8 7 -14.5 11.5 -18C16 -13.5 16 -8 11 -4.5z" fill="#58b947" stroke="#2c7a2a" stroke-width=".5"/>
<path d="M11 -4.5L11.4 -15.5" stroke="#2c7a2a" stroke-width=".5"/>
<ellipse cx="-8" rx="5.4" ry="3.7"/><ellipse rx="3.6" ry="2"/><ellipse cx="6" rx="3.2" ry="2.8"/>
<circle cx="7" cy="-1.4" r="1.3" fill="#fff"/><circle cx="7.2" cy="1.4" r=".7" fill="#fff"/>
<circle cx="7.4" cy="-1.4" r=".6" fill="#000"/>
</g>
<g id="ant"><use href="#tripod"/><use href="#tripod" transform="scale(1 -1)"/><use href="#body"/></g>
<g id="stride"><use href="#tripod"/><animateTransform attributeName="transform" type="skewX" values="-16;16;-16" dur=".4s" repeatCount="indefinite"/></g>
<g id="counterstride"><use href="#tripod" transform="scale(1 -1)"/><animateTransform attributeName="transform" type="skewX" values="16;-16;16" dur=".4s" repeatCount="indefinite"/></g>
<g id="walking-ant"><use href="#stride"/><use href="#counterstride"/><use href="#body"/></g>
