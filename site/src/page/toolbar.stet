// The buttons along the bottom, the arrow that a drag of the wind draws, and the help.
import icons { Icon }
import widgets/dialog
import widgets/shortcuts
import ../life/ridge { most_ice }
import ../life/storms { Kind }
import ./controls { Drag, Pace, Tool }
import ./report { Report }

const double_click_milliseconds = 500.0

table tool_icon(tool: Tool) -> icons.Drawing {
  :wind => icons.wind
  :ice  => icons.mountain
  :look => icons.move
}

table pace_icon(pace: Pace) -> icons.Drawing {
  :paused => icons.pause
  :steady => icons.play
  :fast   => icons.fast_forward
}

table kind_icon(kind: Kind) -> icons.Drawing {
  :ordinary => icons.cloud_sun
  :stormy   => icons.cloud_snow
}

pub view Toolbar(news: Report) {
  other = news.kind.other()

  <footer class="dock">
    <div role="status">
      if news.storm_notice() is some(notice) {
        <p class="storm"><Icon name={icons.cloud_snow}/>{notice}</p>
      }
    </div>
    if controls.tool == :ice and news.ice_blocks >= most_ice {
      <p class="hint">"That's all the ice there is. Level it to raise more."</p>
    } else if controls.shows_hint {
      <p class="hint">{controls.tool.hint}</p>
    }
    <div class="toolbar glass">
      <div class="segmented" role="group" aria-label="What a drag does">
        for tool in Tool.all {
          <button aria-pressed={controls.tool == tool} on.click={controls.obey(:use_tool(tool))}>
            <Icon name={tool_icon(tool)}/><span class="tool-name">{tool.label}</span>
          </button>
        }
      </div>
      // It's one button that changes, so that it keeps the keyboard's focus.
      <ChangingButton
        label={if news.can_put_ice_back { "Put the ice back" } else { "Level the ice" }}
        icon={if news.can_put_ice_back { icons.undo_2 } else { icons.eraser }}
        disabled={news.ice_blocks == 0 and not news.can_put_ice_back}
        on.press={controls.ask(if news.can_put_ice_back { :put_ice_back } else { :level_ice })}
      />
      <div class="segmented" role="group" aria-label="Pace">
        for pace in Pace.all {
          <IconButton
            label={pace.label}
            icon={pace_icon(pace)}
            aria-pressed={controls.pace == pace}
            on.click={controls.obey(:set_pace(pace))}
          />
        }
      </div>
      <IconButton
        label="Heat camera"
        icon={icons.thermometer}
        aria-pressed={controls.shows_heat}
        on.click={controls.obey(:toggle_heat)}
      />
      <IconButton
        label="Show the huddle"
        icon={icons.locate_fixed}
        on.click={controls.ask(:show_huddle)}
      />
      <ChangingButton
        label={controls.invitation_to(other)}
        icon={kind_icon(other)}
        on.press={controls.offer_other_kind(other, news.is_spring)}
      />
      <IconButton label="Help" icon={icons.info} on.click={controls.obey(:toggle_help)}/>
    </div>
  </footer>
}

view IconButton(label: Str, icon: icons.Drawing, ...button) {
  <button class="ghost icon" aria-label={label} data-tip={label} ...><Icon name={icon}/></button>
}

// A press turns this button into its opposite, so a double click counts as one, or it would undo
// itself. It goes by the time, since a count of clicks depends on the device and its settings.
view ChangingButton(label: Str, icon: icons.Drawing, disabled: Bool = false, on.press) {
  var clicked_at = -double_click_milliseconds

  fn click(now: F64) {
    if now - replace(edit @clicked_at, now) >= double_click_milliseconds { on.press() }
  }

  <IconButton label={label} icon={icon} disabled={disabled} on.click={click(event.time_stamp)}/>
}

pub view WindArrow(drag: Drag) {
  back = (drag.from - drag.to).normalize_or_zero() * 16
  (left, right) =
    (drag.to + back + back.perpendicular() * 0.7, drag.to + back - back.perpendicular() * 0.7)

  <svg class="wind-arrow" aria-hidden="true">
    <line x1={drag.from.x} y1={drag.from.y} x2={drag.to.x} y2={drag.to.y}/>
    <polyline points="{left.x},{left.y} {drag.to.x},{drag.to.y} {right.x},{right.y}"/>
  </svg>
}

pub view Help() {
  <dialog.Dialog aria-label="About the huddle" on.close={controls.obey(:toggle_help)}>
    // Otherwise Close would take the focus, and scroll a small window to the end.
    <h2 tabindex="-1" autofocus>"One Coat for Everyone"</h2>
    <p>
      "Each father keeps an egg on his feet for 64 days, and eats nothing. The cold ones peel off the "
      "windward side and walk round to the back, where they become someone else's shelter. The glow "
      "is their warmth, and those who get too much of it push their way out."
    </p>
    <p>
      "In an ordinary winter a full colony gets by without you. In a storm winter each father "
      "arrives 3 kg lighter, and five storms blow for five days each, so some will starve. You get two "
      "days' warning of each, to raise a ridge against it. A storm ends your wind as it begins, and "
      "then you can turn it, but not weaken it."
    </p>
    <p>
      "The huddle can drift onto an old ridge, so it's wise to level one that has done its job. Your "
      "wind bites even in the thaw, unless you've only turned it with ← or →."
    </p>
    <p>
      "Once you've touched the wind or raised ice, your figures are shown beside those of the same "
      "winter left alone, and the ending counts the eggs that you saved."
    </p>
    <shortcuts.Sheet commands={controls.commands}/>
    <button class="primary" on.click={controls.obey(:toggle_help)}>"Close"</button>
  </dialog.Dialog>
}
